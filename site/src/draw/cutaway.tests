import random
import shading { vec3 }
import ../foam { Foam }

test "a pore's paint is drawn in that pore, and in no other" {
  var rng = random.new(3)
  sponge = Sponge(Foam(edit rng), point(60.0, 60.0))
  painted = 2 * columns + 17  // This is in the upper right.
  mixes = List.filled_by(columns * rows, k => Mix {
    water: 700,
    teal: if k == painted { 35_000 } else { 0 },
  })

  for pore in pores_of(sponge, mixes) {
    is_painted = (pore.at - vec2(13.75, -5.86)).length() < 0.5
    expect pore.paint == if is_painted { vec3(0, 0, 0.5) } else { Vec3.zero() }
  }

  expect pores_of(sponge, mixes).count(pore => pore.paint.z > 0) == 1
}
