import ./lattice
import ./mix { Mix }

test "a pore covers the patches around its middle, and none past the sheet's edge" {
  expect patches_under(top_left + point(1.0, 1.0), 0.4) == [117, 118, 233, 234]
  expect patches_under(top_left, 0.4) == [0]
  expect patches_under(point(100.0, 80.0), 2.0).is_empty()
}

test "a blot on a fresh sheet bleeds a little way, and then stays as it is" {
  var ledger = Ledger(List.filled(lattice.pore_count, Mix { water: 40, teal: 400 }), patch_count)
  var paper = Paper()
  blot = 20 * columns  // This is on the left edge.
  ledger.blot(1, 3000, 40)
  paper.begin_print(edit ledger)
  ledger.blot(0, blot, 40)
  for _ in 0..100 { paper.step(edit ledger) }
  expect ledger.patches.count(patch => patch.teal > 0) > 1
  for k, patch in ledger.patches { expect patch.water == 0 or k % columns < 4 }

  dry = copy ledger.patches
  for _ in 0..100 { paper.step(edit ledger) }
  expect ledger.patches == dry
}
