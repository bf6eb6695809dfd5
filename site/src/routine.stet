// Works the pointer as a person would, for the buttons and for the demonstration. It has no other
// way to touch the world, so all that it can do and a pointer can't is to squeeze at the paper.
import ./body { Body }
import ./droppers { Dropper }
import ./hand { Pointer }
import ./paper
import ./plumbing { Plumbing }
import ./room { Point, point, step_seconds }
import ./spots { Spot }
import ./tap

// The hand takes this long to arrive before it presses.
const reaching_seconds = 0.25
const dragging_speed = 34.0

pub type Move =
  | squeeze(along: F64)
  | carry(to: Point, along: F64, seconds_there: F64)
  | click(at: Point)
  | sweep(from: Point, to: Point)
  | pause(seconds: F64)
  | wait_for_tap

// `seconds` is the time spent on the first move. `dragged` is where it has got the pointer to.
pub type Routine { moves: Deque<Move> = Deque(), seconds: F64 = 0.0, dragged: Point? = none }

pub fn Routine.new(moves: [Move]) -> Routine {
  var routine = Routine {}
  routine.add(moves)
  routine
}

pub fn Routine.add(edit self, moves: [Move]) {
  for move in moves { @moves.push_back(move) }
}

pub fn Routine.moves_left(self) -> Size { @moves.size }

pub fn Routine.will_make(self, move: Move) -> Bool { @moves.any(waiting => waiting == move) }

pub fn Routine.is_done(self) -> Bool { @moves.size == 0 }

pub spec fn Routine.is_squeezing(self) -> Bool { @moves.first() is some(:squeeze(_)) }

// Where the pointer is for the next step.
pub fn Routine.step(edit self, body: Body, pipes: Plumbing) -> Pointer? {
  claim if (old self).is_squeezing() { result?.can_stamp == false }

  move = try @moves.pop_front()
  @seconds += step_seconds
  outcome: (Pointer?, Bool) = match move {
    :squeeze(along) =>
      (Pointer { ..@press(body, along, none, 1.0), can_stamp: false }, @seconds > 2.15)
    :carry(to, along, held) =>
      (@press(body, along, to, held), @seconds > reaching_seconds + held + 0.1)
    :click(at) => (Pointer { at, is_pressed: @seconds > 0.05 }, @seconds > 0.1)
    :sweep(from, to) => {
      share = max(@seconds - reaching_seconds, 0.0) * dragging_speed / (to - from).length()
      (Pointer { at: from.mix(to, share), is_pressed: 0.0 < share < 1.0 }, share >= 1.0)
    }
    :pause(seconds) => (none, @seconds > seconds)
    :wait_for_tap => (none, not pipes.is_refilling())
  }

  (pointer, is_over) = outcome
  if is_over { (@seconds, @dragged) = (0.0, none) } else { @moves.push_front(move) }
  pointer
}

// Takes hold of the sponge, drags its middle to a place, stays for a while and lets go.
fn Routine.press(edit self, body: Body, along: F64, to: Point?, held: F64) -> Pointer {
  at = @dragged else body.carry(point(along, 0.0))
  if @seconds < reaching_seconds { return Pointer { at, is_pressed: false } }
  way = if to is some(goal) { goal + point(along, 0.0) - at } else { Point.zero() }
  stride = dragging_speed * step_seconds
  @dragged = at + way * min(1.0, stride / (way.length() + 0.001))

  // The time spent dragging doesn't count toward the stay.
  if way.length() > stride { @seconds = reaching_seconds }
  Pointer { at, is_pressed: @seconds < reaching_seconds + held }
}

// ## The routines

const middle_of_basin = point(58.0, 68.0)

pub fn stamp() -> List<Move> {
  [:carry(paper.center, 6.0, 2.7), :carry(middle_of_basin, 6.0, 0.05), :pause(0.5)]
}

// Squeezing between the last places flushes the pores that were under the fingers.
pub fn rinse() -> List<Move> {
  [0.0, -17.0, 17.0, -8.0, 8.0, -18.0, 0.0, 18.0].map(along => Move.squeeze(along))
}

pub fn knead(spots: [Spot]) -> List<Move> {
  spots.flat_map(spot => List.filled(10, Move.squeeze(spot.middle.x)))
}

// Dirty water that's wrung into the open drain doesn't spoil the next basin.
pub fn wring_and_refill() -> List<Move> {
  [
    :click(point(room.plughole_x, room.floor)),
    :pause(3.2),
    :squeeze(-18.0),
    :squeeze(-6.0),
    :squeeze(6.0),
    :squeeze(18.0),
    :click(tap.spout),
    :wait_for_tap,
    :carry(middle_of_basin, 0.0, 0.05),
  ]
}

pub fn wring_in_the_air() -> List<Move> {
  [:carry(point(72.0, 34.0), 4.0, 2.4), :pause(0.5), :carry(middle_of_basin, 4.0, 0.05)]
}

// The fingers keep it under while it swells.
pub fn dunk() -> List<Move> { [:carry(middle_of_basin, 0.0, 1.2), :pause(1.0)] }

// It begins under the rack, where the sponge can't be in the way.
pub fn stir() -> List<Move> { [:sweep(point(8.0, room.floor), point(112.0, 55.0))] }

// The pause lets the dropper get its next drip ready.
pub fn drip(dropper: Dropper) -> List<Move> {
  [:click(point(dropper.x, droppers.top + 2.0)), :pause(0.2)]
}

// A whole game, with a look at the paper halfway through, which shows it where to knead. It takes
// three refills, which a patient player can beat.
pub fn demonstration(spots: [Spot]) -> List<Move> {
  first_basin = [Move.wait_for_tap] + rinse() + wring_in_the_air() + wring_and_refill()
  second_basin = rinse() + stamp() + knead(spots) + wring_and_refill()
  third_basin = rinse() + wring_and_refill()
  first_basin + second_basin + third_basin + rinse() + stamp() + [Move.pause(7.0)]
}
