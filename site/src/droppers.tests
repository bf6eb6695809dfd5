import ./lattice

test "wherever the sponge is, a covered tip gives nothing, and a clear one gives a whole drip" (
  dropper: Dropper,
  x: i8,
  y: i8,
) {
  at = point(dropper.x, tip)
  sponge = Body(at + point(F64(x) / 4.0, F64(y) / 8.0))
  var ledger = Ledger(List.filled(lattice.pore_count, Mix {}), 0), water = Water()
  var droppers = Droppers()
  droppers.step(dropper, sponge, edit ledger, edit water)

  gap = (sponge.center - at).abs() - point(body.half_width, body.half_height)
  expect water.drops.size is 0 | 7
  if sponge.contact(at) is not none { expect water.drops.size == 0 }
  if max(gap.x, gap.y) > 1.5 { expect water.drops.size == 7 }
}
