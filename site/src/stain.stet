// The wet paint that a sponge starts with. It's deep inside, so the outside looks nearly clean.
import random { Rng }
import ./body { half_height, half_width }
import ./foam { Foam }
import ./mix { Mix }
import ./room { Point, point }

// Grains in each microliter, at the heart of a blotch.
const strongest = 130.0

// What's in each pore of a sponge that's full of water.
pub fn fill(foam: Foam, edit rng: Rng) -> List<Mix> {
  claim every mix in result { mix.water > 0 }

  // One blotch of each pigment lies along the sponge, in any order.
  var blotches =
    [-14.0, 0.0, 14.0].map(x => point(x + rng.float() * 4.0 - 2.0, rng.float() * 5.0 - 2.5))
  rng.shuffle(edit blotches)
  foam.pores.map(pore => {
    depth = min(half_width - pore.at.x.abs(), half_height - pore.at.y.abs())
    grains =
      pore.room * strongest * ((depth - 1.6) / 3.0).clamp(0.0, 1.0) * (0.7 + rng.float() * 0.3)
    Mix {
      water: (pore.room + 0.5).to_int_clamped(1, 10_000),
      rose: soaked(grains, pore.at - blotches[0]),
      indigo: soaked(grains, pore.at - blotches[1]),
      teal: soaked(grains, pore.at - blotches[2]),
    }
  })
}

fn soaked(grains: F64, from_heart: Point) -> Size {
  spread = (from_heart / point(8.0, 9.0)).length_squared()
  (grains * (-spread * spread).exp()).to_int_clamped(0, 1_000_000)
}
