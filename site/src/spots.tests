fn spots_of(seed: Int) -> (Foam, List<Spot>, List<Mix>) {
  var rng = random.new(seed)
  foam = Foam(edit rng)
  spots = choose(foam, edit rng)
  (foam, spots, paint(spots, edit rng))
}

// The pores with dried paint that can be reached from one of them, going by where they're drawn.
fn clump_at(first: Size, foam: Foam, dried: [Mix]) -> List<Size> {
  var clump: List<Size> = [first]
  for _ in 0..most_pores {
    for pore, mix in dried {
      if mix != Mix {}
          and not clump.has(pore)
          and clump.any(had => (foam.pores[had].at - foam.pores[pore].at).length() < 3.0) {
        clump.push(pore)
      }
    }
  }

  clump
}

test "a sponge has two clumps of dried paint, far apart, off its skin and out of its knots" {
  set_time_limit(2m)
  for seed in 0..500 {
    (foam, spots, dried) = spots_of(seed)
    expect spots.size == 2 and mix.total(dried).pigment() == 1_800_000
    var middles = List<F64>()
    for spot in spots {
      clump = clump_at(spot.pores[0], foam, dried)
      expect clump.sorted() == spot.pores.sorted() and 5 <= clump.size <= 9
      expect clump.all(pore => not is_on_skin(pore) and foam.pores[pore].firmness == 0.0)
      expect [Mix { rose: 900_000 }, Mix { indigo: 900_000 }, Mix { teal: 900_000 }].has(
        mix.total(clump.map(pore => dried[pore]))
      )
      middles.push(clump.sum(pore => foam.pores[pore].at.x) / F64(clump.size))
    }

    expect (middles[0] - middles[1]).abs() >= 24.0
  }
}

test "the spots vary between sponges, in their places, sizes and pigments" {
  sponges = List.filled_by(20, seed => spots_of(seed))
  expect Set.of(sponges.map(sponge => sponge.1.flat_map(spot => spot.pores))).size == 20
  expect Set.of(sponges.flat_map(sponge => sponge.1.map(spot => spot.pores.size))).size == 5
  expect Set.of(sponges.map(sponge => mix.total(sponge.2))).size == 3
}
