test "whatever is pushed into the middle of the foam comes out of its mouths" (seed: u8) {
  var rng = random.new(seed)
  foam = Foam(edit rng)
  var pressure = List.filled(pore_count, 0.0), leaks = List.filled(pore_count, 0.0)
  for mouth in foam.mouths { leaks[mouth.pore] = mouth.ease }
  surplus = List.filled_by(pore_count, pore => if pore == 121 { 100.0 } else { 0.0 })
  for _ in 0..3 { foam.relax(edit pressure, surplus, leaks) }

  var outflow = 0.0
  for mouth in foam.mouths { outflow += pressure[mouth.pore] * mouth.ease }
  expect outflow.is_near(100.0, 1.0)
  expect pressure.max() == pressure[121]
}
