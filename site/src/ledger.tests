// Every pore holds 100 microliters of clean water, except that the first is pink.
fn one_pink_pore() -> Ledger {
  Ledger(
    List.filled_by(pore_count, k => Mix { water: 100, rose: if k == 0 { 1000 } else { 0 } }),
    4,
  )
}

test "paint can be followed from a pore to the basin, the drain and the paper" {
  var ledger = one_pink_pore()
  ledger.seep(0, 1, 20)
  ledger.squeeze_out(0, 30)
  ledger.supply(Mix { water: 70, teal: 7 })
  ledger.mingle(0, 1, 10)
  ledger.drain_away(0)
  ledger.blot(1, 2, 60)
  ledger.bleed(2, 3, 30)

  expect ledger.patches[3] == Mix { water: 30, rose: 50 }
  expect ledger.tally() == Tally {
    sponge: Mix { water: 24_110, rose: 600 },
    basin: Mix { water: 80, rose: 100, teal: 7 },
    drain: Mix { water: 20, rose: 200 },
    paper: Mix { water: 60, rose: 100 },
    supplied: Mix { water: 24_270, rose: 1000, teal: 7 },
  }
}

test "a pore that soaks up its own drop gets its paint back" {
  var ledger = one_pink_pore()
  ledger.squeeze_out(0, 40)
  ledger.soak_up(0, 0, 500)
  expect ledger.pores[0] == Mix { water: 100, rose: 1000 }
}

test "a used sheet is still counted as paper" {
  var ledger = one_pink_pore()
  ledger.blot(0, 1, 50)
  ledger.change_sheet()
  expect ledger.patches[1] == Mix {}
  expect ledger.tally().paper == Mix { water: 50, rose: 500 }
}

test "a sponge can spare all but a third of its water, and none once the paper has taken it lower" {
  var ledger = one_pink_pore()
  expect ledger.can_spare(16_133) and not ledger.can_spare(16_134)
  for pore in 0..162 { ledger.blot(pore, 0, 100) }
  expect not ledger.can_spare(1)
}
