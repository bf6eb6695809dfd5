test "whatever is pushed into the middle of the foam comes out of its mouths" (seed: u8) {
  var rng = random.new(seed)
  foam = Foam(edit rng)
  var pressure = List.filled(pore_count, 0.0), leaks = List.filled(pore_count, 0.0)
  for mouth in foam.mouths { leaks[mouth.pore] = mouth.ease }
  surplus = List.filled_by(pore_count, pore => if pore == 121 { 100.0 } else { 0.0 })
  for _ in 0..3 { foam.relax(edit pressure, surplus, leaks) }

  var outflow = 0.0
  for mouth in foam.mouths { outflow += pressure[mouth.pore] * mouth.ease }
  expect outflow.is_near(100.0, 1.0)
  expect pressure.max() == pressure[121]
}

test "each pore on the skin has one mouth, which is on the outline beside it and faces out" (
  seed: u8,
) {
  var rng = random.new(seed)
  foam = Foam(edit rng)
  expect foam.mouths.map(mouth => mouth.pore)
    == List.filled_by(pore_count, k => k).filter(is_on_skin)
  for mouth in foam.mouths {
    expect mouth.at.dot(mouth.outward) == if mouth.outward.x == 0.0 { 10.75 } else { 24.75 }
    way_out = mouth.at - foam.pores[mouth.pore].at
    expect 0.5 < way_out.dot(mouth.outward) < 2.5
      and way_out.dot(mouth.outward.perpendicular()).abs() < 0.3
  }
}

test "the pores that are joined are just those that lie side by side" {
  for a in 0..pore_count {
    for b in 0..pore_count {
      expect lattice.are_neighbors(a, b) == (0.0 < (even_place(a) - even_place(b)).length() < 2.5)
    }
  }
}
