// Turns one pointer into a hand. Pressing on the sponge takes hold of it, dragging carries it, and
// holding still squeezes it, or stamps it if it's over the paper.
import ./body { Body, Grip, half_height, half_width }
import ./paper
import ./room { Point, point, step_seconds }
import ./stillness { Stillness, widest_tremble }

// How near to the sponge a press has to be.
const slack = 4.0

// How near to an end of the sponge the thumb can go.
const farthest_along = half_width - 6.0

const squeeze_seconds = 0.75
const stamp_seconds = 0.9

// One that can't stamp squeezes the sponge even at the paper.
pub data Pointer { at: Point, is_pressed: Bool, can_stamp: Bool = true }

// `offset` goes from the pointer to the grip's goal, so that the sponge doesn't jump when it's
// taken. While the sponge is being stamped, `stamping_at` is where the pointer was as that began.
// `has_stamped` says that a stamp has landed, and that the sponge hasn't been off the sheet since.
type Hold {
  grip: Grip,
  offset: Point,
  stillness: Stillness,
  stamping_at: Point? = none,
  has_stamped: Bool = false,
  is_letting_go: Bool = false,
}
  // A stamp that has landed is never begun again.
  claim if @has_stamped and @stamping_at is not none { @grip.flatness == 1.0 }

// `along` and `presence` are where the hand is seen to be. They follow the pointer smoothly.
// `has_held` says that it has taken hold of the sponge at some time.
pub type Hand {
  hold: Hold? = none,
  was_pressed: Bool = false,
  pub readonly has_held: Bool = false,
  pub readonly along: F64 = 0.0,
  pub readonly presence: F64 = 0.0,
  pub readonly openness: F64 = 1.0,
}
  // Taking hold is always noted, and is never forgotten.
  claim if @hold is not none { @has_held }
  claim every method {
    if old @has_held { @has_held }
  }

  // A hold lasts only as long as its press.
  claim if @hold is some(hold) { hold.is_letting_go or @was_pressed }

pub fn Hand.new() -> Hand { Hand {} }

pub fn Hand.grip(self) -> Grip? { @hold?.grip }

// How hard the sponge is being pressed on the paper, from 0.0 to 1.0.
pub fn Hand.flatness(self) -> F64 { @grip()?.flatness else 0.0 }

spec fn Hand.has_landed(self, before: Hand) -> Bool {
  @flatness() == 1.0 and before.flatness() < 1.0
}

// Whether the press that's down has made a stamp, and kept the sponge on the sheet since.
pub spec fn Hand.has_stamped(self) -> Bool {
  @hold is some(hold) and hold.has_stamped and not hold.is_letting_go
}

// Where on the sponge a pointer would pinch it, unless it's too far away.
pub fn pinch_point(body: Body, at: Point) -> F64? {
  local = body.relative(at)
  if local.x.abs() > half_width + slack or local.y.abs() > half_height + slack { return none }
  local.x.clamp(-farthest_along, farthest_along)
}

pub fn Hand.step(edit self, pointer: Pointer?, body: Body) {
  // The sponge is pressed flat only where the paper is.
  claim if @has_landed(old self) {
    paper.is_centered_on_sheet(body) and @has_stamped() and pointer?.can_stamp == true
  }

  // That happens only once, until it's let go or carried off the sheet.
  claim if (old self).has_stamped() and pointer?.is_pressed == true and paper.overlaps_sheet(body) {
    @has_stamped() and not @has_landed(old self)
  }

  claim @has_held == old @has_held or pointer?.is_pressed == true

  is_pressed = pointer?.is_pressed == true
  aim = if pointer is some(seen) { pinch_point(body, seen.at) } else { none }
  if is_pressed and not @was_pressed and pointer is some(seen) and aim is some(along) {
    @take_hold(seen.at, along, body)
  }

  @was_pressed = is_pressed
  if edit @hold is some(hold) {
    if not is_pressed { hold.is_letting_go = true }
    if not hold.is_letting_go and pointer is some(seen) {
      hold.press(seen, body)
    } else {
      hold.relax()
    }
  }

  if @hold is some(hold) and hold.is_letting_go and hold.grip.squeeze < 0.05 { @hold = none }
  @approach(if @hold is none and is_pressed { none } else { @grip()?.along else aim })
}

// Pressing again in the same place goes on from however far the last squeeze has eased off.
fn Hand.take_hold(edit self, at: Point, along: F64, body: Body) {
  (spot, squeeze) = if @grip() is some(last) and (last.along - along).abs() < 3.0 {
    (last.along, last.squeeze)
  } else {
    (along, 0.0)
  }

  grip = Grip { along: spot, goal: body.carry(point(spot, 0.0)), squeeze }
  @hold = Hold { grip, offset: grip.goal - at, stillness: Stillness(at) }
  (@has_held, @was_pressed) = (true, true)
}

fn Hold.press(edit self, pointer: Pointer, body: Body) {
  at = pointer.at
  @grip.goal = at + @offset
  @stillness.step(at)
  if @has_stamped and not paper.overlaps_sheet(body) { @has_stamped = false }
  motion = @stillness.motion()

  // The sponge lags behind the pointer, and gets nowhere by following a tremble.
  middle = if motion == :trembling { body.center } else { body.destination(@grip) }

  // A squeeze that's well under way goes on even if the pointer moves, and so does a stamp.
  is_for_paper = pointer.can_stamp
    and paper.is_near_enough_to_stamp(middle)
    and (motion != :moving or @grip.flatness > 0.25)

  // It takes more than a tremble to pull a stamp away.
  if @stamping_at is some(began) {
    is_pulled_away = not is_for_paper and (at - began).length() > widest_tremble
    if is_pulled_away or not pointer.can_stamp { @stamping_at = none }
  } else if is_for_paper and paper.is_near_enough_to_stamp(body.center) and not @has_stamped {
    @stamping_at = at
  }

  if @stamping_at is not none {
    @press_on_paper(body)
    return
  }

  @grip.flatness = 0.0
  if is_for_paper { @relax() } else if motion == :resting or @grip.squeeze > 0.25 { @squeeze() }
}

// It slows as the foam firms up.
fn Hold.squeeze(edit self) {
  @grip.squeeze = min(@grip.squeeze + (1.6 - @grip.squeeze) * step_seconds / squeeze_seconds, 1.0)
}

// The sponge is first centered on the sheet, and any squeeze is eased off.
fn Hold.press_on_paper(edit self, body: Body) {
  @grip.goal = paper.center + point(@grip.along, 0.0)
  @relax()
  if @grip.squeeze < 0.05 and paper.is_centered_on_sheet(body) {
    @grip.flatness = min(@grip.flatness + step_seconds / stamp_seconds, 1.0)
    if @grip.flatness == 1.0 { @has_stamped = true }
  }
}

// The fingers ride up on the foam as it swells, so the sponge stays where it was released.
fn Hold.relax(edit self) { @grip.squeeze *= 1.0 - body.recovery }

fn Hand.approach(edit self, along: F64?) {
  if along is some(wanted) {
    @along += (wanted - @along) * (if @presence < 0.1 { 1.0 } else { 0.35 })
  }

  @presence += ((if along is none { 0.0 } else { 1.0 }) - @presence) * 0.2
  @openness += ((if @hold is none { 1.0 } else { 0.0 }) - @openness) * 0.35
}
