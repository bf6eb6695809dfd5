// The whole world, and the order in which its parts move. Nothing here draws.
import random
import ./body
import ./foam { Foam }
import ./hand { Hand, Pointer }
import ./ledger { Ledger }
import ./room { point, step_seconds }
import ./sponge { Sponge }
import ./stain
import ./water { Water }

pub type World {
  pub readonly ledger: Ledger,
  pub readonly water: Water,
  pub readonly sponge: Sponge,
  pub readonly time: F64 = 0.0,
  pub readonly hand: Hand = Hand(),
  pub readonly level: F64 = room.fill_line,
}

pub fn World.new(seed: Int) -> World {
  var rng = random.new(seed)
  foam = Foam(edit rng)
  sponge = Sponge(foam, point(room.width / 2.0, 68.0))
  var ledger = Ledger(stain.fill(foam, edit rng), 0), water = Water()
  water.fill_to(edit ledger, room.fill_line, at => sponge.body.contact(at))
  World { ledger, water, sponge }
}

pub fn World.step(edit self, pointer: Pointer?) {
  @time += step_seconds
  @hand.step(pointer, @sponge.body)
  @water.step(edit @ledger, false, at => @sponge.body.contact(at))
  @find_level()
  @sponge.step(edit @ledger, edit @water, @hand.grip(), @level)
}

// The height that the water would settle at, with the sponge as deep in it as it is now.
fn World.find_level(edit self) {
  loose = F64(@ledger.drops.sum(drop => drop.water)) / F64(room.drop_volume) * room.drop_area
  displaced = @sponge.body.share_below(@level) * body.half_width * body.half_height * 4.0
  @level = room.floor - (loose + displaced) / (room.right - room.left)
}
