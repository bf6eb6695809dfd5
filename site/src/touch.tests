import ./mix { Mix }
import ./room { point }

test "a pore drinks the drops that touch it, and not one that's a little farther" {
  var ledger = Ledger(List.filled(pore_count, Mix {}), 0)
  drops = [10.5, 12.1, 8.1].map(x => Drop { at: point(x, 5.0), velocity: Point.zero() })
  ledger.supply(Mix { water: 100, rose: 40 })
  ledger.supply(Mix { water: 100, indigo: 40 })
  ledger.supply(Mix { water: 100, teal: 40 })
  draw_in(edit ledger, 3, point(10.0, 5.0), drops, [0, 1, 2], 150)
  expect ledger.pores[3] == Mix { water: 150, rose: 40, teal: 20 }
}
