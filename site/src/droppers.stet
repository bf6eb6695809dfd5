// Three droppers of paint on the wall, for dirtying the water or the sponge again.
import ./body { Body }
import ./ledger { Ledger }
import ./mix { Mix }
import ./room { Point, drop_volume, point, step_seconds }
import ./water { Water, is_in_step }

pub table Dropper | x: F64 {
  rose            | 71.0
  indigo          | 79.5
  teal            | 88.0
}

pub const top = 5.0
pub const tip = 27.0

const grains_in_drop = 25_000
const seconds_between_drips = 0.22

// They stop once there are this many microliters in the basin, since more might reach its rim.
const fullest_basin = 640_000

pub fn Dropper.paint(self) -> Mix {
  match self {
    :rose => Mix { water: drop_volume, rose: grains_in_drop }
    :indigo => Mix { water: drop_volume, indigo: grains_in_drop }
    :teal => Mix { water: drop_volume, teal: grains_in_drop }
  }
}

pub fn dropper_at(at: Point) -> Dropper? {
  if not (top <= at.y <= tip) { return none }
  Dropper.all.first_where(dropper => (at.x - dropper.x).abs() < 4.0)
}

// `last` is the one that dripped most recently, which was `seconds_since` ago.
pub type Droppers { pub readonly last: Dropper = :rose, pub readonly seconds_since: F64 = 60.0 }

pub fn Droppers.new() -> Droppers { Droppers {} }

pub fn Droppers.step(
  edit self,
  pinched: Dropper?,
  sponge: Body,
  edit ledger: Ledger,
  edit water: Water,
) {
  proved require is_in_step(water.drops, ledger)
  claim is_in_step(water.drops, ledger)
  claim pinched is not none or identical(ledger, old ledger)

  // A dropper is no way to get clean water without a refill.
  claim ledger.supplied.grains() - (old ledger).supplied.grains()
    == 250 * (ledger.supplied.water - (old ledger).supplied.water)

  @seconds_since += step_seconds
  dropper = pinched else return
  is_too_soon = dropper == @last and @seconds_since < seconds_between_drips
  if is_too_soon or ledger.loose_water() >= fullest_basin { return }
  places = dropper.drip_places()
  if places.any(at => sponge.contact(at) is not none) { return }
  (@last, @seconds_since) = (dropper, 0.0)
  for at in places {
    water.supply(edit ledger, at, point(0.0, 5.0), dropper.paint())
  }
}

// One drip is a ring of six drops around a seventh, which hangs from the tip.
fn Dropper.drip_places(self) -> List<Point> {
  List.filled_by(7, k => {
    offset = point(F64(k).cos(), F64(k).sin()) * (if k == 6 { 0.0 } else { 0.7 })
    point(@x, tip + 0.5) + offset
  })
}
