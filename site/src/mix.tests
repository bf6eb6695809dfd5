test "a quarter of the water carries a quarter of each pigment" {
  var mix = Mix { water: 400, rose: 80, indigo: 7, teal: 1 }
  expect mix.draw_off(100) == Mix { water: 100, rose: 20, indigo: 2, teal: 0 }
  expect mix == Mix { water: 300, rose: 60, indigo: 5, teal: 1 }
}

test "asking for more than there is takes everything" {
  var mix = Mix { water: 30, teal: 11 }
  expect mix.draw_off(31) == Mix { water: 30, teal: 11 }
  expect mix == Mix {}
}

test "the samples add up to what they came from" (water: u16, rose: u16, sips: List<u8>) {
  var mix = Mix { water, rose }
  var parts = sips.map(sip => mix.draw_off(sip))
  parts.push(mix)
  expect total(parts) == Mix { water, rose }
}
