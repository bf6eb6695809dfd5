// The whole world, and the order in which its parts move. Nothing here draws.
import ./lattice
import ./ledger { Ledger }
import ./mix { Mix }
import ./room { step_seconds }
import ./water { Water }

pub type World {
  pub readonly ledger: Ledger,
  pub readonly water: Water,
  pub readonly time: F64 = 0.0,
}

pub fn World.new() -> World {
  var ledger = Ledger(List.filled(lattice.pore_count, Mix {}), 0), water = Water()
  water.fill_to(edit ledger, 52.0, _ => none)
  World { ledger, water }
}

pub fn World.step(edit self) {
  @time += step_seconds
  @water.step(edit @ledger, false, _ => none)
}
