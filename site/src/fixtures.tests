// Figures that several files of tests expect. They're written out, and not read from the code, so
// that a slip in the code can't change them too.

// How far from the sponge's middle each of the keys 1 to 5 squeezes.
pub const key_places = [-17.0, -8.0, 0.0, 8.0, 17.0]

// The same places, in an order that wrings the sponge quickly.
pub const wringing_places = [0, 2, 4, 1, 3].map(k => key_places[k])

// The water and the paint in the first sponge, the basin, the drain and the paper, and then their
// supply, as a try begins.
pub const opening_figures: List<(Int, Int)> = [
  (186_000, 11_493_705),
  (573_100, 0),
  (0, 0),
  (0, 0),
  (759_100, 11_493_705),
]
