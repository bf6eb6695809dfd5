import random
import ./foam { Foam }
import ./mix { Mix }
import ./room { point }
import ./water { Water }

test "a pore drinks the drops that touch it, and not one that's a little farther" {
  var ledger = Ledger(List.filled(pore_count, Mix {}), 0), water = Water()
  water.supply(edit ledger, point(10.5, 5.0), Point.zero(), Mix { water: 100, rose: 40 })
  water.supply(edit ledger, point(12.01, 5.0), Point.zero(), Mix { water: 100, indigo: 40 })
  water.supply(edit ledger, point(8.01, 5.0), Point.zero(), Mix { water: 100, teal: 40 })

  // This puts the fourth mouth of the top row at (10, 5).
  sponge = Body(point(27.05, 15.75))
  var rng = random.new(1)
  mouth = Foam(edit rng).mouths[3]
  draw_in(edit ledger, sponge, mouth, water.drops, [0, 1, 2], 150)
  expect ledger.pores[3] == Mix { water: 150, rose: 40, teal: 20 }
}
