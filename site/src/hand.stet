// Turns one pointer into a hand. Pressing on the sponge takes hold of it, dragging carries it, and
// holding still squeezes it, or stamps it if it's over the paper.
import ./body { Body, Grip, half_height, half_width }
import ./paper
import ./room { Point, point, step_seconds }
import ./stillness { Stillness, widest_tremble }

// How near to the sponge a press has to be.
const slack = 4.0

// How near to an end of the sponge the thumb can go.
const farthest_along = half_width - 6.0

// Two presses are in the same place if they're closer than this along the sponge.
const same_place = 3.0

const squeeze_seconds = 0.75
const stamp_seconds = 0.9

// A squeeze or a stamp that has got farther than this goes on even if the pointer moves.
const well_under_way = 0.25

// A squeeze that's lighter than this is over.
const eased_off = 0.05

// One that can't stamp squeezes the sponge even at the paper.
pub data Pointer { at: Point, is_pressed: Bool, can_stamp: Bool = true }

// `along` and `presence` are where the hand is seen to be. They follow the pointer smoothly.
// `has_held` says that it has taken hold of the sponge at some time.
pub type Hand {
  hold: Hold? = none,
  was_pressed: Bool = false,
  pub readonly has_held: Bool = false,
  pub readonly along: F64 = 0.0,
  pub readonly presence: F64 = 0.0,
  pub readonly openness: F64 = 1.0,
}
  // Taking hold is always noted, and is never forgotten.
  claim if @hold is not none { @has_held }
  claim every method {
    if old @has_held { @has_held }
  }

  // A hold lasts only as long as its press.
  claim if @hold is some(hold) { hold.is_letting_go or @was_pressed }

pub fn Hand.new() -> Hand { Hand {} }

pub fn Hand.grip(self) -> Grip? { @hold?.grip() }

// How hard the sponge is being pressed on the paper, from 0.0 to 1.0.
pub fn Hand.flatness(self) -> F64 { @grip()?.flatness else 0.0 }

spec fn Hand.has_landed(self, before: Hand) -> Bool {
  @flatness() == 1.0 and before.flatness() < 1.0
}

// Whether the press that's down has made a stamp, and kept the sponge on the sheet since.
pub spec fn Hand.has_stamped(self) -> Bool {
  @hold is some(hold) and hold.stamp is :landed(_) | :spent and not hold.is_letting_go
}

// Where on the sponge a pointer would pinch it, unless it's too far away.
pub fn pinch_point(body: Body, at: Point) -> F64? {
  local = body.relative(at)
  if local.x.abs() > half_width + slack or local.y.abs() > half_height + slack { return none }
  local.x.clamp(-farthest_along, farthest_along)
}

pub fn Hand.step(edit self, pointer: Pointer?, body: Body) {
  // The sponge is pressed flat only where the paper is.
  claim if @has_landed(old self) {
    paper.is_centered_on_sheet(body) and @has_stamped() and pointer?.can_stamp == true
  }

  // That happens only once, until it's let go or carried off the sheet.
  claim if (old self).has_stamped() and pointer?.is_pressed == true and paper.overlaps_sheet(body) {
    @has_stamped() and not @has_landed(old self)
  }

  claim @has_held == old @has_held or pointer?.is_pressed == true

  is_pressed = pointer?.is_pressed == true
  aim = if pointer is some(seen) { pinch_point(body, seen.at) } else { none }
  if is_pressed and not @was_pressed and pointer is some(seen) and aim is some(along) {
    @take_hold(seen.at, along, body)
  }

  @was_pressed = is_pressed
  if edit @hold is some(hold) {
    if not is_pressed { hold.is_letting_go = true }
    if not hold.is_letting_go and pointer is some(seen) {
      hold.follow(seen, body)
    } else {
      hold.relax()
    }
  }

  if @hold is some(hold) and hold.is_letting_go and hold.squeeze < eased_off { @hold = none }
  @approach(if @hold is none and is_pressed { none } else { @hold?.along else aim })
}

// Pressing again in the same place goes on from however far the last squeeze has eased off.
fn Hand.take_hold(edit self, at: Point, aim: F64, body: Body) {
  (along, squeeze) = if @hold is some(last) and (last.along - aim).abs() < same_place {
    (last.along, last.squeeze)
  } else {
    (aim, 0.0)
  }

  goal = body.carry(point(along, 0.0))
  @hold = Hold { along, goal, squeeze, offset: goal - at, stillness: Stillness(at) }
  (@has_held, @was_pressed) = (true, true)
}

fn Hand.approach(edit self, along: F64?) {
  if along is some(wanted) {
    @along += (wanted - @along) * (if @presence < 0.1 { 1.0 } else { 0.35 })
  }

  @presence += ((if along is none { 0.0 } else { 1.0 }) - @presence) * 0.2
  @openness += ((if @hold is none { 1.0 } else { 0.0 }) - @openness) * 0.35
}

// ## One hold

// `along`, `goal` and `squeeze` are as in a Grip. `offset` goes from the pointer to the goal, so
// that the sponge doesn't jump when it's taken.
type Hold {
  along: F64,
  goal: Point,
  squeeze: F64,
  offset: Point,
  stillness: Stillness,
  stamp: Stamp = :ready,
  is_letting_go: Bool = false,
}
  // A stamp that has landed is never begun again.
  claim every method {
    if old @stamp is :landed(_) | :spent { @stamp is not :pressing(_, _) }
  }

fn Hold.grip(self) -> Grip {
  Grip { along: @along, goal: @goal, squeeze: @squeeze, flatness: @stamp.flatness() }
}

fn Hold.follow(edit self, pointer: Pointer, body: Body) {
  @goal = pointer.at + @offset
  @stillness.step(pointer.at)
  is_for_paper = pointer.can_stamp and @is_held_at_paper(body)
  @stamp = @stamp.next(pointer, is_for_paper, body)
  if @stamp is :pressing(_, _) | :landed(_) {
    @press_on_paper(body)
  } else if is_for_paper {
    // The sponge is still on its way there, or its stamp is spent. It isn't wrung meanwhile.
    @relax()
  } else if @stillness.motion() == :resting or @squeeze > well_under_way {
    @tighten()
  }
}

fn Hold.is_held_at_paper(self, body: Body) -> Bool {
  motion = @stillness.motion()

  // The sponge lags behind the pointer, and gets nowhere by following a tremble.
  middle = if motion == :trembling { body.center } else { body.destination(@grip()) }
  paper.is_near_enough_to_stamp(middle)
    and (motion != :moving or @stamp.flatness() > well_under_way)
}

// The sponge is first centered on the sheet, and any squeeze is eased off.
fn Hold.press_on_paper(edit self, body: Body) {
  @goal = paper.center + point(@along, 0.0)
  @relax()
  if @squeeze < eased_off and paper.is_centered_on_sheet(body) { @stamp = @stamp.pressed_harder() }
}

// It slows as the foam firms up.
fn Hold.tighten(edit self) {
  @squeeze = min(@squeeze + (1.6 - @squeeze) * step_seconds / squeeze_seconds, 1.0)
}

// The fingers ride up on the foam as it swells, so the sponge stays where it was released.
fn Hold.relax(edit self) { @squeeze *= 1.0 - body.recovery }

// ## Its stamp

// How far a hold has got with a stamp. `began_at` is where the pointer was as the stamp began. One
// that has landed and been pulled away is `spent`, until the sponge is wholly off the sheet.
type Stamp = ready | pressing(began_at: Point, flatness: F64) | landed(began_at: Point) | spent

fn Stamp.flatness(self) -> F64 {
  match self {
    :ready | :spent => 0.0
    :pressing(_, flatness) => flatness
    :landed(_) => 1.0
  }
}

// Begins a stamp, calls it off, or allows another.
fn Stamp.next(self, pointer: Pointer, is_for_paper: Bool, body: Body) -> Stamp {
  match self {
    :ready if is_for_paper and paper.is_near_enough_to_stamp(body.center) =>
      :pressing(pointer.at, 0.0)
    :pressing(began_at, _) if is_called_off(began_at, pointer, is_for_paper) => :ready
    :landed(began_at) if is_called_off(began_at, pointer, is_for_paper) => :spent
    :spent if not paper.overlaps_sheet(body) => :ready
    else => self
  }
}

// It takes more than a tremble to pull a stamp away.
fn is_called_off(began_at: Point, pointer: Pointer, is_for_paper: Bool) -> Bool {
  is_pulled_away = not is_for_paper and (pointer.at - began_at).length() > widest_tremble
  is_pulled_away or not pointer.can_stamp
}

// A stamp lands as the sponge is pressed quite flat.
fn Stamp.pressed_harder(self) -> Stamp {
  :pressing(began_at, flatness) = self else return self
  flatter = flatness + step_seconds / stamp_seconds
  if flatter < 1.0 { :pressing(began_at, flatter) } else { :landed(began_at) }
}
