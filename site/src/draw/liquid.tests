import shading { vec3 }
import ../lattice
import ../ledger { Ledger }
import ../water { Water }

test "each drop is drawn at its own place, with its own size and paint" {
  var ledger = Ledger(List.filled(lattice.pore_count, Mix {}), 0), water = Water()
  still = room.point(0.0, 0.0)
  water.supply(edit ledger, room.point(10.0, 60.0), still, Mix { water: 100, rose: 10_000 })
  water.supply(edit ledger, room.point(20.0, 70.0), still, Mix { water: 50, indigo: 2500 })
  water.supply(edit ledger, room.point(30.0, 80.0), still, Mix { water: 25, teal: 5000 })
  expect blots_of(water.drops, ledger.drops) == [
    Blot { at: vec2(10, 60), size: 1, paint: vec3(1, 0, 0) },
    Blot { at: vec2(20, 70), size: 0.5, paint: vec3(0, 0.5, 0) },
    Blot { at: vec2(30, 80), size: 0.25, paint: vec3(0, 0, 2) },
  ]
}
