// The tap and the plug. The tap runs only for a refill, which always begins by emptying the basin.
import shading
import ./body { Body }
import ./ledger { Ledger }
import ./mix { Mix }
import ./room { Point, drop_volume, point, step_seconds }
import ./tap { spout }
import ./water { Water, is_in_step }

// A refill runs until there are this many microliters in the basin.
pub const basinful = 590_000

pub const spout_radius = 3.6

// The tap lets out two rows of up to this many drops in each step, at a speed that packs them like
// water.
const drops_across = 11
const tap_speed = 2.0 * F64(drops_across) * room.drop_area / (2.0 * spout_radius) / step_seconds

// With the sponge in its stream, it eases off to one row of this many, which is all that can run
// off.
const eased_width = 6

pub type Stage = plugged | unplugged | emptying | trickling | filling

// `plug_lift` and `handle_turn` follow the stage smoothly, from 0.0 to 1.0.
pub type Plumbing {
  pub readonly stage: Stage = :plugged,
  pub readonly refills: Size = 0,
  pub readonly plug_lift: F64 = 0.0,
  pub readonly handle_turn: F64 = 0.0,
  steps_in_stage: Size = 0,
}
  // Each refill is counted once, as it begins, and nothing else changes the count.
  claim every pub method {
    @refills
      == old @refills + (if @is_refilling() and not (old self).is_refilling() { 1 } else { 0 })
  }

  // A refill goes through its stages in order, so the plug has been out before the tap runs.
  claim every pub method { @stage == old @stage or can_follow(old @stage, @stage) }

table can_follow(before: Stage, after: Stage) -> Bool {
  :plugged   | :unplugged or :emptying => true
  :unplugged | :plugged or :emptying   => true
  :emptying  | :trickling              => true
  :trickling | :filling                => true
  :filling   | :plugged                => true
  _          | _                       => false
}

pub fn Plumbing.new() -> Plumbing { Plumbing {} }

pub fn Plumbing.is_unplugged(self) -> Bool { @stage is :unplugged | :emptying | :trickling }

pub fn Plumbing.is_refilling(self) -> Bool { @stage is :emptying | :trickling | :filling }

// Whether nobody has worked the tap or the plug since `before`. A refill may have gone on by
// itself.
pub spec fn Plumbing.is_left_alone(self, before: Plumbing) -> Bool {
  @refills == before.refills and (before.is_refilling() or @stage == before.stage)
}

pub fn Plumbing.toggle_plug(edit self) {
  if not @is_refilling() {
    @begin(if @stage == :plugged { :unplugged } else { :plugged })
  }
}

pub fn Plumbing.refill(edit self) {
  claim @is_refilling()

  if @is_refilling() { return }
  @refills += 1
  @begin(:emptying)
}

fn Plumbing.begin(edit self, stage: Stage) { (@stage, @steps_in_stage) = (stage, 0) }

pub fn Plumbing.step(edit self, sponge: Body, edit ledger: Ledger, edit water: Water) {
  proved require is_in_step(water.drops, ledger)
  claim is_in_step(water.drops, ledger)

  // The tap runs only in the last stage of a refill, and gives only clean water.
  claim old @stage == :filling or identical(ledger, old ledger)
  claim ledger.supplied.grains() == (old ledger).supplied.grains()

  @steps_in_stage += 1
  @plug_lift += ((if @is_unplugged() { 1.0 } else { 0.0 }) - @plug_lift) * 0.25
  @handle_turn += ((if @stage == :filling { 1.0 } else { 0.0 }) - @handle_turn) * 0.1

  // A dripping sponge never lets the floor get quite dry, so the last trickle has only a moment.
  match @stage {
    :emptying if water.drops.count(drop => drop.at.y > room.rack) < 120 => @begin(:trickling)
    :trickling if @steps_in_stage > 45 => @begin(:filling)
    :filling if ledger.loose_water() >= basinful => @begin(:plugged)
    :filling => @run_tap(sponge, edit ledger, edit water)
    else => {}
  }
}

// The stream narrows as the basin fills, or it would heap the water up over the rim.
fn Plumbing.run_tap(self, sponge: Body, edit ledger: Ledger, edit water: Water) {
  proved require is_in_step(water.drops, ledger)
  claim is_in_step(water.drops, ledger)
  claim ledger.supplied.grains() == (old ledger).supplied.grains()

  fullness = F64(ledger.loose_water()) / F64(basinful)
  usual = (F64(drops_across) * (1.4 - fullness * 0.95)).to_int_clamped(1, drops_across)
  (rows, width) = if is_in_stream(sponge, usual) {
    (1, min(usual, eased_width))
  } else {
    (2, usual)
  }

  velocity = point(0.0, tap_speed * F64(rows) / 2.0)
  for k in 0..rows * width {
    at = place_in_spout(k, width, @steps_in_stage)

    // The sponge is kept well clear of here. That's only tested, so the proof rests on this check.
    if sponge.contact(at) is not none { continue }
    water.supply(edit ledger, at, velocity, Mix { water: drop_volume })
  }
}

// The sponge can only come into the stream from the left. Once it's deep in the basin, the water
// has room to pool on it.
fn is_in_stream(sponge: Body, width: Int) -> Bool {
  left_edge = spout.x - spout_radius * F64(width) / F64(drops_across)
  [30.0, 35.0, 40.0, 45.0, 50.0, 55.0].any(y => sponge.contact(point(left_edge, y)) is not none)
}

fn place_in_spout(k: Int, width: Int, step: Size) -> Point {
  scatter = F64(shading.random(step % 1000 * 32 + k))
  across = (F64(k % width * 2 - width) + 0.5 + scatter) / F64(drops_across)
  down = F64(k / width) * tap_speed * step_seconds / 2.0
  spout + point(across * spout_radius, down - 2.0)
}
