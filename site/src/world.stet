// The whole world, and the order in which its parts move. Nothing here draws.
import random
import ./body
import ./droppers { Dropper, Droppers }
import ./foam { Foam }
import ./hand { Hand, Pointer }
import ./ledger { Ledger }
import ./paper { Paper }
import ./plumbing { Plumbing }
import ./room { Point, point, step_seconds }
import ./tap
import ./sponge { Sponge }
import ./spots { Spot }
import ./stain
import ./verdict { Verdict }
import ./water { Water, is_in_step }

// What a pointer can be on.
pub type Target = sponge | tap | plug | dropper | nothing

// What the pointer was on when it went down, and where it was last seen.
data Press { target: Target, at: Point }

// `level` is the water's surface, `verdict` is on the latest stamp, and `stain` is the grains of
// pigment that the sponge began with, wet and dried. `spots` is where the dried ones were.
pub type World {
  pub readonly seed: Int,
  pub readonly ledger: Ledger,
  pub readonly water: Water,
  pub readonly sponge: Sponge,
  pub readonly time: F64 = 0.0,
  pub readonly hand: Hand = Hand(),
  pub readonly plumbing: Plumbing = Plumbing(),
  pub readonly droppers: Droppers = Droppers(),
  pub readonly paper: Paper = Paper(),
  pub readonly verdict: Verdict? = none,
  pub readonly stain: Size,
  pub readonly spots: List<Spot>,
  press: Press? = none,
  pub readonly level: F64 = room.fill_line,
}
  // Each drop's place goes with its own mixture.
  claim is_in_step(@water.drops, @ledger)

  // A plugged basin loses nothing to the drain.
  claim every method {
    @plumbing.is_unplugged() or @ledger.drain == (old @ledger).drain
  }

  // Nothing comes into the world unless the tap is running or a dropper is held, and only a dropper
  // brings paint.
  claim every pub method {
    @press?.target == :dropper
      or (@ledger.supplied.grains() == (old @ledger).supplied.grains()
        and ((old @plumbing).stage == :filling or @ledger.supplied == (old @ledger).supplied))
  }

  // Each refill is counted once.
  claim every pub method {
    @plumbing.refills
      == (old @plumbing).refills
        + (if @plumbing.is_refilling() and not (old @plumbing).is_refilling() { 1 } else { 0 })
  }

  // It's the same sponge for as long as the world lasts.
  claim every method { @seed == old @seed and @stain == old @stain }

  // The verdict changes only with a new stamp, and is given the paint that the sponge held as it
  // met the paper, and the refills so far.
  claim every pub method {
    @verdict == old @verdict
      or (@verdict is some(verdict)
        and verdict.stamps == (old self).stamps() + 1
        and verdict.stain == @stain
        and verdict.left == (old @ledger).paint_in_sponge()
        and verdict.dried == (old @ledger).dried_in_sponge()
        and verdict.refills == @plumbing.refills)
  }

  // Only a press on the sponge stamps it.
  claim if @hand.has_stamped() { @press?.target == :sponge }

  // Nothing takes back a stamp.
  claim every method { (@verdict?.stamps else 0) >= ((old @verdict)?.stamps else 0) }

pub fn World.new(seed: Int) -> World {
  claim result.seed == seed and result.stain == result.ledger.paint_in_sponge()
  claim result.verdict is none and result.plumbing.refills == 0 and not result.hand.has_held
  claim result.plumbing.stage == :plugged and result.paper.age is none

  var rng = random.new(seed)
  foam = Foam(edit rng)
  sponge = Sponge(foam, point(room.width / 2.0, room.rack - body.half_height))
  wet = stain.fill(foam, edit rng)
  hidden = spots.choose(foam, edit rng)
  var ledger = Ledger(wet, paper.patch_count, dried: spots.paint(hidden, edit rng)), water = Water()
  water.fill_to(edit ledger, room.fill_line, at => sponge.body.contact(at))
  World { seed, stain: ledger.tally().sponge.pigment(), spots: hidden, ledger, water, sponge }
}

pub fn World.step(edit self, pointer: Pointer?) {
  // A stamp lands only when the sponge is at the paper, and under a pointer that can stamp.
  claim @stamps() == (old self).stamps() or paper.is_centered_on_sheet((old @sponge).body)
  claim @stamps() == (old self).stamps() or pointer?.can_stamp == true

  // Once one has landed, there's no other until the press ends or the sponge is off the sheet.
  claim @stamps() == (old self).stamps() or @hand.has_stamped()
  claim if (old @hand).has_stamped()
      and @is_pressed()
      and paper.overlaps_sheet((old @sponge).body) {
    @stamps() == (old self).stamps() and @hand.has_stamped()
  }

  // Only a new press works the tap or the plug, however long it's held.
  claim @is_pressed() == (pointer?.is_pressed == true)
  claim (@is_pressed() and not (old self).is_pressed()) or @plumbing.is_left_alone(old @plumbing)

  // Only a press takes hold of the sponge.
  claim @is_pressed() or @hand.has_held == (old @hand).has_held

  // A press starts a refill only on the tap itself.
  claim @plumbing.refills == (old @plumbing).refills
    or (pointer is some(seen) and tap.is_in_reach(seen.at, (old @plumbing).handle_turn))

  // Outside a refill, the plug comes out only for a press on its own area.
  claim if @plumbing.stage == :unplugged and (old @plumbing).stage != :unplugged {
    pointer is some(seen) and seen.is_pressed and is_on_plug(seen.at)
  }

  // Water from the tap or a dropper never starts inside the sponge.
  claim before Water.supply(_, _, at, _, _) { (old self).sponge.body.contact(at) is none }

  @time += step_seconds
  flatness_before = @hand.flatness()
  @follow(pointer)
  if flatness_before < 1.0 and @hand.flatness() == 1.0 { @stamp() }
  @paper.step(edit @ledger)
  @plumbing.step(@sponge.body, edit @ledger, edit @water)
  @water.step(edit @ledger, @plumbing.is_unplugged(), at => @sponge.body.contact(at))
  @find_level()
  @sponge.step(edit @ledger, edit @water, @hand.grip(), @level)
}

pub fn World.toggle_plug(edit self) { @plumbing.toggle_plug() }

pub fn World.refill(edit self) { @plumbing.refill() }

pub fn World.is_pressed(self) -> Bool { @press is not none }

// How many stamps have landed on the paper.
pub fn World.stamps(self) -> Size { @verdict?.stamps else 0 }

spec fn is_on_plug(at: Point) -> Bool { 52.5 < at.x < 67.5 and 83.0 < at.y <= 93.0 }

pub fn World.target_at(self, at: Point) -> Target {
  claim if result == :plug { is_on_plug(at) }

  if @sponge.body.contact(at) is not none { return :sponge }
  if tap.is_in_reach(at, @plumbing.handle_turn) { return :tap }
  if room.is_over_plughole(at) and room.rack + 1.0 < at.y <= room.pipe_end { return :plug }
  if droppers.dropper_at(at) is not none { return :dropper }
  if hand.pinch_point(@sponge.body, at) is none { :nothing } else { :sponge }
}

fn World.follow(edit self, pointer: Pointer?) {
  target = @press?.target else pointer.map(seen => @target_at(seen.at))
  var pinched: Dropper? = none
  if pointer is some(seen) and seen.is_pressed and target is some(pressed) {
    match pressed {
      :tap => if @press is none { @plumbing.refill() }
      :plug => if @press is none { @plumbing.toggle_plug() }
      :dropper => pinched = droppers.dropper_at(seen.at)
      :nothing => @stir(@press?.at else seen.at, seen.at)
      :sponge => {}
    }

    @press = Press { target: pressed, at: seen.at }
  } else {
    @press = none
  }

  @droppers.step(pinched, @sponge.body, edit @ledger, edit @water)
  @hand.step(if target == :sponge { pointer } else { none }, @sponge.body)
}

fn World.stir(edit self, from: Point, to: Point) {
  velocity = (to - from) / step_seconds
  if from != to {
    @water.stir(to, 4.0, velocity * min(1.0, 70.0 / velocity.length()))
  }
}

fn World.stamp(edit self) {
  claim @stamps() == old @stamps() + 1

  (left, dried) = (@ledger.tally().sponge.pigment(), @ledger.dried_grains())
  @verdict = Verdict {
    stain: @stain,
    left,
    dried,
    refills: @plumbing.refills,
    stamps: @stamps() + 1,
  }

  @paper.begin_print(edit @ledger)
  @sponge.stamp(edit @ledger)
}

// The height that the water would settle at, with the sponge as deep in it as it is now.
fn World.find_level(edit self) {
  loose = F64(@ledger.loose_water()) / F64(room.drop_volume) * room.drop_area
  displaced = @sponge.body.share_below(@level) * body.half_width * body.half_height * 4.0
  @level = room.floor - (loose + displaced) / (room.right - room.left)
}
