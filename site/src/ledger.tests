// Every pore holds 100 microliters of clean water, except that the first is pink.
fn one_pink_pore() -> Ledger {
  Ledger(
    List.filled_by(pore_count, k => Mix { water: 100, rose: if k == 0 { 1000 } else { 0 } }),
    4,
  )
}

test "paint can be followed from a pore to the basin, the drain and the paper" {
  var ledger = one_pink_pore()
  ledger.seep(0, 1, 20)
  ledger.squeeze_out(0, 30)
  ledger.supply(Mix { water: 70, teal: 7 })
  ledger.mingle(0, 1, 10)
  ledger.drain_away(0)
  ledger.blot(1, 2, 60)
  ledger.bleed(2, 3, 30)

  expect ledger.patches[3] == Mix { water: 30, rose: 50 }
  expect ledger.tally() == Tally {
    sponge: Mix { water: 24_110, rose: 600 },
    basin: Mix { water: 80, rose: 100, teal: 7 },
    drain: Mix { water: 20, rose: 200 },
    paper: Mix { water: 60, rose: 100 },
    supplied: Mix { water: 24_270, rose: 1000, teal: 7 },
  }
}

test "a pore that soaks up its own drop gets its paint back" {
  var ledger = one_pink_pore()
  ledger.squeeze_out(0, 40)
  ledger.soak_up(0, 0, 500)
  expect ledger.pores[0] == Mix { water: 100, rose: 1000 }
}

test "a used sheet is still counted as paper" {
  var ledger = one_pink_pore()
  ledger.blot(0, 1, 50)
  ledger.change_sheet()
  expect ledger.patches[1] == Mix {}
  expect ledger.tally().paper == Mix { water: 50, rose: 500 }
}

test "a sponge can spare all but a third of its water, and none once the paper has taken it lower" {
  var ledger = one_pink_pore()
  expect ledger.can_spare(16_133) and not ledger.can_spare(16_134)
  for pore in 0..162 { ledger.blot(pore, 0, 100) }
  expect not ledger.can_spare(1)
}

// ## Dried paint

// Every pore holds 100 microliters of clean water, and the first has teal dried on its walls.
fn one_crusted_pore(grains: Size) -> Ledger {
  dried = List.filled_by(pore_count, k => Mix { teal: if k == 0 { grains } else { 0 } })
  Ledger(List.filled(pore_count, Mix { water: 100 }), 4, dried: dried)
}

test "dried paint counts as the sponge's, and stays behind when all of its pore's water is poured" {
  var ledger = one_crusted_pore(1000)
  ledger.seep(0, 1, 30)
  ledger.squeeze_out(0, 30)
  ledger.blot(0, 2, 500)
  expect ledger.pores[0] == Mix {} and ledger.dried[0] == Mix { teal: 1000 }
  expect ledger.tally() == Tally {
    sponge: Mix { water: 24_130, teal: 1000 },
    basin: Mix { water: 30 },
    drain: Mix {},
    paper: Mix { water: 40 },
    supplied: Mix { water: 24_200, teal: 1000 },
  }
}

test "paint that has come loose is in its own pore's water, and pours like any other" {
  var ledger = one_crusted_pore(1000)
  ledger.loosen(0, 250_000)
  expect ledger.pores[0] == Mix { water: 100, teal: 250 } and ledger.dried_grains() == 750
  ledger.seep(0, 1, 20)
  expect ledger.pores[1] == Mix { water: 120, teal: 50 } and ledger.tally().sponge.teal == 1000
}

test "a tenth rubs off, to the nearest grain, and is shared evenly by the patches under the pore" {
  (grains, marks) = each((1004, [33, 0, 34, 33]), (1006, [34, 0, 34, 33]), (4, [0, 0, 0, 0]))
  var ledger = one_crusted_pore(grains)
  ledger.rub_off(0, [0, 2, 3])
  expect ledger.marks.map(mark => Int(mark.teal)) == marks
  expect ledger.dried_grains() == grains - marks.sum() and ledger.tally().paper.teal == marks.sum()
}

test "a mark doesn't bleed, and is still counted as paper on a used sheet" {
  var ledger = one_crusted_pore(1000)
  ledger.rub_off(0, [1])
  ledger.blot(0, 1, 50)
  ledger.bleed(1, 2, 50)
  expect ledger.marks[1] == Mix { teal: 100 } and ledger.patches[2] == Mix { water: 50 }

  ledger.change_sheet()
  expect ledger.marks[1] == Mix {} and ledger.tally().paper == Mix { water: 50, teal: 100 }
}
