// What happens in the sponge's pores: kneading frees their dried paint, liquid flows between them
// and through the skin, and a stamp prints them on the paper. A pore is always full, of liquid and
// air together. When its room shrinks it has to pass some on, and when its room grows it has to
// draw some in.
import random { Rng }
import ./body { Body, Grip }
import ./bubbles { Bubble }
import ./foam { Channel, Foam, Mouth }
import ./lattice { PoreId, are_neighbors, pore_count }
import ./ledger { Ledger, differ_only_at, million }
import ./mix { Mix, Stuff, is_share_of }
import ./paper
import ./room { Point, drop_volume, point }
import ./touch { touches }
import ./water { Drop, Water, have_stayed, is_in_step }

// Each step passes on this share of what a pore holds beyond its room.
const urgency = 0.5

// Air slips through foam this many times as easily as water does.
const air_ease = 3.0

// A pore that's in the air drips until no more than this share of it is liquid.
const retention = 0.9

// This share of a pore's room holds liquid that clings to its walls, which neither the fingers nor
// air can drive out. It's a little under the third that the whole sponge keeps, since the knots and
// the lowest rows stay wetter than the rest.
const clinging = 0.28

// A pore has to be squeezed below this share of its resting room to be kneaded.
const kneading_room = 0.7

// With this, a full squeeze frees about a sixth of the dried paint that's under the fingers.
const kneading_yield = 0.31

// A stamp takes this many microliters from a full pore for each patch of paper that it covers.
const stamp_depth = 8.0

// The state of one pore, apart from its liquid, which is in the ledger. `welling` is the part of
// that liquid which has reached the pore's mouth and is waiting to make up a drop, and `vented` is
// the air that's waiting to make up a bubble. `stream` is the recent flow through it.
pub data Chamber {
  room: F64,
  air: F64 = 0.0,
  welling: F64 = 0.0,
  vented: F64 = 0.0,
  stream: Point = Point.zero(),
}

// `is_wrung` says that it's down to a third of its starting water, and can't spare another drop.
pub type Sponge {
  pub readonly body: Body,
  pub readonly foam: Foam,
  pub readonly chambers: List<Chamber>,
  pub readonly bubbles: List<Bubble> = [],
  pressure: List<F64> = List.filled(pore_count, 0.0),
  is_wrung: Bool = false,
  rng: Rng,
}

pub fn Sponge.new(foam: Foam, center: Point) -> Sponge {
  chambers = foam.pores.map(pore => Chamber { room: pore.room })
  Sponge { body: Body(center), foam, chambers, rng: random.new(1) }
}

// The share of the room in its pores that liquid takes up.
pub fn Sponge.wetness(self) -> F64 {
  var room_in_all = 0.0, air = 0.0
  for chamber in @chambers {
    (room_in_all, air) = (room_in_all + chamber.room, air + chamber.air)
  }

  (1.0 - air / room_in_all).clamp(0.0, 1.0)
}

pub fn Sponge.step(edit self, edit ledger: Ledger, edit water: Water, grip: Grip?, level: F64) {
  proved require is_in_step(water.drops, ledger)
  claim is_in_step(water.drops, ledger)
  claim have_stayed(old water.drops, water.drops)

  // The only drops that it draws from are those that touch an open mouth, where that mouth is now.
  claim every k in 0..old ledger.drops.size {
    ledger.drops[k] == (old ledger).drops[k] or any mouth in @foam.mouths {
      not @is_covered(mouth) and touches(@body, mouth.pore, (old water).drops[k])
    }
  }

  // Dried paint comes loose only in a pore that's being kneaded.
  claim every pore in 0..pore_count {
    ledger.dried[pore] == (old ledger).dried[pore]
      or is_kneaded(pore, (old ledger).pores, @foam, old @chambers, @chambers)
  }

  @body.step(grip, @wetness(), level)
  bubbles.rise(edit @bubbles, water, @body)
  @resize_pores(edit ledger)
  @is_wrung = not ledger.can_spare(drop_volume)
  var leaks = List.filled(pore_count, 0.0)
  for mouth in @foam.mouths {
    if not @is_covered(mouth) {
      leaks[mouth.pore] = @ease_of(mouth, ledger.pores[mouth.pore])
    }
  }

  surplus = List.filled_by(pore_count, pore => @surplus_in(pore, ledger.pores[pore]) * urgency)
  @foam.relax(edit @pressure, surplus, leaks)
  for channel in copy @foam.channels { @flow_through(channel, edit ledger) }
  for mouth in copy @foam.mouths {
    if not @is_covered(mouth) {
      @breathe(mouth, leaks[mouth.pore], level, edit ledger, edit water)
    }
  }
}

// Nothing gets in or out under a finger that's pressing.
fn Sponge.is_covered(self, mouth: Mouth) -> Bool {
  claim never panics

  mouth.outward.x == 0.0 and @body.is_covered_at(mouth.at.x)
}

// Only air can leave a wrung sponge, so a wet pore has to pass its liquid to its neighbors instead.
fn Sponge.ease_of(self, mouth: Mouth, mix: Mix) -> F64 {
  is_held_back = @is_wrung and @pressure[mouth.pore] > 0.0
  mouth.ease * (if is_held_back { @air_share(mouth.pore, mix) } else { 1.0 })
}

fn Sponge.surplus_in(self, pore: PoreId, mix: Mix) -> F64 {
  chamber = @chambers[pore]
  F64(mix.water) - chamber.welling + chamber.air - chamber.room
}

// The liquid in a pore that isn't clinging to its walls.
fn Sponge.free_liquid_in(self, pore: PoreId, mix: Mix) -> F64 {
  max(F64(mix.water) - @foam.pores[pore].room * clinging, 0.0)
}

// The share of whatever moves in a pore that's air.
fn Sponge.air_share(self, pore: PoreId, mix: Mix) -> F64 {
  air = @chambers[pore].air * air_ease
  air / (air + @free_liquid_in(pore, mix) + 1.0)
}

// How much of a flow out of a pore is air.
fn Sponge.air_in_flow(self, pore: PoreId, mix: Mix, flow: F64) -> F64 {
  min(@chambers[pore].air, flow * @air_share(pore, mix))
}

fn whole(microliters: F64) -> Size { (microliters + 0.5).to_int_clamped(0, 100_000) }

// ## Off the walls

// Whether a pore holds water, has under 70% of its resting room, and has less room than before.
spec fn is_kneaded(
  pore: Size,
  mixes: [Mix],
  foam: Foam,
  before: [Chamber],
  after: [Chamber],
) -> Bool {
  pore < min(min(mixes.size, foam.pores.size), min(before.size, after.size))
    and mixes[pore].water > 0
    and after[pore].room < 0.7 * foam.pores[pore].room
    and after[pore].room < before[pore].room
}

// Gives each pore the room that the dents leave it.
fn Sponge.resize_pores(edit self, edit ledger: Ledger) {
  claim identical(self, Sponge { ..old self, chambers: @chambers })
  claim every pore in 0..pore_count {
    ledger.dried[pore] == (old ledger).dried[pore]
      or is_kneaded(pore, (old ledger).pores, @foam, old @chambers, @chambers)
  }

  for k, pore in @foam.pores {
    invariant every other in 0..pore_count {
      ledger.pores[other].water == (old ledger).pores[other].water
    }

    had = @chambers[k].room
    @chambers[k].room = max(pore.room_when(@body.stretch_at(pore.at)), pore.room * clinging)
    @chambers[k].stream *= 0.85
    @knead(k, had, edit ledger)
  }
}

// What comes loose goes by how much farther the pore has closed since it `had` more room, so a slow
// squeeze frees as much as a quick one.
fn Sponge.knead(self, pore: PoreId, had: F64, edit ledger: Ledger) {
  (room, resting) = (@chambers[pore].room, @foam.pores[pore].room)
  if ledger.pores[pore].water > 0 and room < kneading_room * resting and room < had {
    share = (crumpling(room / resting) - crumpling(had / resting)) * kneading_yield
    ledger.loosen(pore, (share * F64(million)).to_int_clamped(0, million))
  }
}

// It grows fastest at first, so a spot in the core, which closes least, isn't much harder to free.
fn crumpling(share_of_room: F64) -> F64 { max(kneading_room - share_of_room, 0.0).sqrt() }

// ## Between pores

fn Sponge.flow_through(edit self, channel: Channel, edit ledger: Ledger) {
  (first, second) = (channel.throat.first, channel.throat.second)
  flow = (@pressure[first] - @pressure[second]) * channel.ease
  if flow > 0.0 {
    @drive(first, second, flow, edit ledger)
  } else {
    @drive(second, first, -flow, edit ledger)
  }

  // Foam wicks liquid toward its drier parts, and a little more readily downhill.
  downhill = if second > first + 1 { 0.05 } else { 0.0 }
  pull = (@airiness(second) - @airiness(first) + downhill) * channel.ease * 22.0
  if pull > 0.0 {
    @wick(first, second, pull, edit ledger)
  } else {
    @wick(second, first, -pull, edit ledger)
  }
}

fn Sponge.airiness(self, pore: PoreId) -> F64 { @chambers[pore].air / @chambers[pore].room }

fn Sponge.drive(edit self, from: PoreId, to: PoreId, flow: F64, edit ledger: Ledger) {
  proved require are_neighbors(from, to)

  air = @air_in_flow(from, ledger.pores[from], flow)
  @chambers[from].air -= air
  @chambers[to].air += air
  if flow - air < 0.5 { return }
  ledger.seep(from, to, whole(flow - air))
  stream = (@foam.pores[to].at - @foam.pores[from].at) * ((flow - air) * 0.02)
  @chambers[from].stream += stream
  @chambers[to].stream += stream
}

// Liquid changes places with the same amount of air.
fn Sponge.wick(edit self, from: PoreId, to: PoreId, pull: F64, edit ledger: Ledger) {
  proved require are_neighbors(from, to)

  // Clinging liquid moves only into a pore that has been left with less.
  kept = min(clinging, F64(ledger.pores[to].water) / @foam.pores[to].room)
  spare = F64(ledger.pores[from].water) - @foam.pores[from].room * kept
  amount = min(min(pull, @chambers[to].air), spare).to_int_clamped(0, 100)
  if amount == 0 { return }
  ledger.seep(from, to, amount)
  @chambers[from].air += F64(amount)
  @chambers[to].air -= F64(amount)
}

// ## Through the skin

fn Sponge.breathe(
  edit self,
  mouth: Mouth,
  ease: F64,
  level: F64,
  edit ledger: Ledger,
  edit water: Water,
) {
  proved require is_in_step(water.drops, ledger) and not @is_covered(mouth)
  claim is_in_step(water.drops, ledger) and have_stayed(old water.drops, water.drops)
  claim identical(@body, old @body) and identical(@foam, old @foam)

  // Only this mouth's pore trades, and it draws only from drops that touch it.
  claim differ_only_at((old ledger).pores, ledger.pores, mouth.pore, mouth.pore)
  claim every k in 0..old ledger.drops.size {
    ledger.drops[k] == (old ledger).drops[k] or touches(@body, mouth.pore, (old water).drops[k])
  }

  (pore, at) = (mouth.pore, @body.place(mouth.at))
  touching = water.near(at, touch.reach)

  // Deep under the surface, a moment's gap between the drops isn't air.
  is_in_air = touching.is_empty() and at.y < level + 3.0
  flow = @pressure[pore] * ease
  if flow > 0.0 and @is_wrung {
    @vent(pore, min(flow, @chambers[pore].air))
  } else if flow > 0.0 {
    @give_out(pore, flow, ledger.pores[pore])
  } else if is_in_air {
    wanted = @take_back(pore, -flow)
    @chambers[pore].air += wanted
  } else {
    wanted = whole(@take_back(pore, -flow))
    touch.draw_in(edit ledger, @body, mouth, water.drops, touching, wanted)
  }

  if not is_in_air {
    @soak(mouth, touching, edit ledger, water.drops)
  } else if mouth.outward.y > 0.0 and not @is_wrung {
    @drip(pore)
  }

  // A real sponge also sheds water off its front, so a puddle on this one is helped to the ends.
  if mouth.outward.y < 0.0 and at.y < level - 5.0 {
    water.stir(at, 2.6, @body.velocity_at(at) + point(mouth.at.x.sign() * 20.0, 0.0))
  }

  @shed_bubble(mouth, is_in_air)
  @shed_drops(mouth, max(flow, 0.0), edit ledger, edit water)
}

fn Sponge.give_out(edit self, pore: PoreId, flow: F64, mix: Mix) {
  air = @air_in_flow(pore, mix, flow)
  @vent(pore, air)
  @chambers[pore].welling += flow - air
}

fn Sponge.vent(edit self, pore: PoreId, air: F64) {
  @chambers[pore].air -= air
  @chambers[pore].vented += air
}

// A swelling pore first takes back what was welling out of it. This returns what it still wants.
fn Sponge.take_back(edit self, pore: PoreId, wanted: F64) -> F64 {
  taken = min(wanted, @chambers[pore].welling)
  @chambers[pore].welling -= taken
  wanted - taken
}

// Even with no squeezing, water slowly takes the place of the air in a pore that it touches.
fn Sponge.soak(edit self, mouth: Mouth, touching: [Size], edit ledger: Ledger, drops: [Drop]) {
  proved require is_in_step(drops, ledger)

  (pore, had) = (mouth.pore, ledger.pores[mouth.pore].water)
  wanted = @chambers[pore].air.to_int_clamped(0, 3)
  touch.draw_in(edit ledger, @body, mouth, drops, touching, wanted)
  @vent(pore, F64(ledger.pores[pore].water - had))
}

fn Sponge.drip(edit self, pore: PoreId) {
  amount = max(1.0 - retention - @airiness(pore), 0.0) * 70.0
  @chambers[pore].welling += amount
  @chambers[pore].air += amount
}

fn Sponge.shed_bubble(edit self, mouth: Mouth, is_in_air: Bool) {
  vented = @chambers[mouth.pore].vented
  if vented < 40.0 or (vented < 400.0 and not @rng.chance(0.025)) { return }
  @chambers[mouth.pore].vented = 0.0
  if not is_in_air {
    @bubbles.push(Bubble(@body.place(mouth.at) + mouth.outward * 0.6, vented))
  }
}

// The faster that a pore is emptied, the farther it squirts.
fn Sponge.shed_drops(edit self, mouth: Mouth, flow: F64, edit ledger: Ledger, edit water: Water) {
  proved require is_in_step(water.drops, ledger)
  claim is_in_step(water.drops, ledger)
  claim have_stayed(old water.drops, water.drops)
  claim ledger.drops[..old ledger.drops.size] == old ledger.drops
  claim differ_only_at((old ledger).pores, ledger.pores, mouth.pore, mouth.pore)
  claim identical(@body, old @body) and identical(@foam, old @foam)

  (pore, volume) = (mouth.pore, F64(drop_volume))
  @chambers[pore].welling = min(@chambers[pore].welling, F64(ledger.pores[pore].water))
  while @chambers[pore].welling >= volume and ledger.can_spare(drop_volume) {
    @chambers[pore].welling -= volume
    aside = mouth.outward.perpendicular() * ((@rng.float() - 0.5) * 1.2)
    at = @body.place(mouth.at + aside) + mouth.outward * (0.4 + @rng.float() * 0.8)
    velocity = @body.velocity_at(at) + mouth.outward * min(flow * 0.7, 60.0)
    water.squeeze_out(edit ledger, pore, at, velocity)
  }
}

// ## Onto the paper

spec fn Sponge.lies_on(self, pore: PoreId, patch: Size) -> Bool {
  pore < @foam.pores.size
    and paper.is_under(patch, @body.place(@foam.pores[pore].at), @foam.pores[pore].print_radius())
}

spec fn has_lost_a_tenth(before: Mix, after: Mix) -> Bool {
  every stuff: Stuff {
    is_share_of(before.amount_of(stuff) - after.amount_of(stuff), before.amount_of(stuff), 1, 10)
  }
}

// Each pore of the cut face wets the patches that it lies on, and air takes that liquid's place.
// If it holds any water, some of its dried paint rubs off on them too.
pub fn Sponge.stamp(edit self, edit ledger: Ledger) {
  claim before Ledger.blot(_, pore, patch, _) { (old self).lies_on(pore, patch) }
  claim before Ledger.rub_off(_, pore, under) {
    every patch in under { (old self).lies_on(pore, patch) }
  }

  // No pore loses more or less than one tenth, if it loses any, and a dry one loses none.
  claim every k in 0..pore_count {
    ledger.dried[k] == (old ledger).dried[k]
      or ((old ledger).pores[k].water > 0
        and has_lost_a_tenth((old ledger).dried[k], ledger.dried[k]))
  }

  for pore, shape in @foam.pores {
    invariant every k in pore..pore_count { ledger.pores[k] == (old ledger).pores[k] }
    invariant every k in 0..pore_count {
      ledger.dried[k] == (old ledger).dried[k]
        or (k < pore
          and (old ledger).pores[k].water > 0
          and has_lost_a_tenth((old ledger).dried[k], ledger.dried[k]))
    }

    had = ledger.pores[pore].water
    amount = whole(stamp_depth * F64(had) / shape.room)
    under = paper.patches_under(@body.place(shape.at), shape.print_radius())
    if had > 0 and not under.is_empty() { ledger.rub_off(pore, under) }
    for patch in under { ledger.blot(pore, patch, amount) }
    @chambers[pore].air += F64(had - ledger.pores[pore].water)
  }
}
