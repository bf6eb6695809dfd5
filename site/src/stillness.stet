// Tells a pointer that's being held still, or as still as a hand can, from one that's being moved.
import ./room { Point, step_seconds }

// A pointer that goes no farther than this in this time is resting.
const widest_rest = 1.0
const rest_seconds = 0.14

// One that goes no farther than this in this time is only trembling.
pub const widest_tremble = 3.0
const tremble_seconds = 0.5

pub type Motion = resting | trembling | moving

// The pointer has stayed close to `at` for `seconds`.
data Stay { at: Point, seconds: F64 = 0.0 }

fn Stay.follow(edit self, at: Point, leeway: F64) {
  if (at - @at).length() > leeway { (@at, @seconds) = (at, 0.0) }
  @seconds += step_seconds
}

pub type Stillness { rest: Stay, tremble: Stay }

pub fn Stillness.new(at: Point) -> Stillness {
  Stillness { rest: Stay { at }, tremble: Stay { at } }
}

pub fn Stillness.step(edit self, at: Point) {
  @rest.follow(at, widest_rest)
  @tremble.follow(at, widest_tremble)
}

pub fn Stillness.motion(self) -> Motion {
  if @rest.seconds > rest_seconds { return :resting }
  if @tremble.seconds > tremble_seconds { :trembling } else { :moving }
}

test "a pointer that swings by up to one unit rests, and by up to three trembles" {
  (swing, motion) =
    each((1.0, Motion.resting), (1.1, :trembling), (3.0, :trembling), (3.1, :moving))
  var stillness = Stillness(Point.zero())
  expect stillness.motion() == :moving

  for k in 0..40 { stillness.step(room.point(swing * F64(k % 2), 0.0)) }
  expect stillness.motion() == motion
}
