fn run(edit body: Body, grip: Grip?, wetness: F64, level: F64) {
  for _ in 0..400 { body.step(grip, wetness, level) }
}

test "a full sponge sinks to the rack, and a wrung one floats" {
  var body = Body(point(60.0, 30.0))
  run(edit body, none, 1.0, 50.0)
  expect (body.center.y + half_height).is_near(room.rack, 0.1)
  run(edit body, none, 0.3, 50.0)
  expect 0.4 < body.share_below(50.0) < 0.7
}

test "a squeeze flattens only the foam near the fingers, and it springs back" {
  var body = Body(point(60.0, 60.0))
  run(edit body, Grip { along: -14.0, goal: point(46.0, 60.0), squeeze: 1.0 }, 1.0, 50.0)
  expect body.stretch_at(point(-14.0, -9.0)) < 0.3
  expect body.stretch_at(point(20.0, -9.0)) > 0.95
  expect body.is_covered_at(-14.0) and not body.is_covered_at(0.0)
  expect body.contact(point(46.0, 52.0)) is not none  // A finger is there.
  expect body.contact(point(56.0, 50.0)) is none
  expect body.contact(point(80.0, 52.0))?.outward.y.is_near(-1.0, 0.01) == true

  run(edit body, none, 1.0, 50.0)
  expect body.stretch_at(point(-14.0, -9.0)) > 0.99
}

test "foam is never turned inside out" (first: i8, second: i8, x: i8, y: i8) {
  var body = Body(point(60.0, 60.0))
  for along in [first, second] {
    body.step(Grip { along: F64(along) / 6.0, goal: body.center, squeeze: 1.0 }, 1.0, 50.0)
  }

  expect 0.05 < body.stretch_at(point(F64(x) / 128.0 * half_width, F64(y) / 128.0 * 10.0)) <= 1.001
}

test "it can't be carried out of the basin's sides or through the rack" (x: i16, y: i16) {
  var body = Body(point(60.0, 60.0))
  run(edit body, Grip { along: 10.0, goal: point(F64(x), F64(y)) }, 1.0, 50.0)
  expect room.left + half_width < body.center.x < room.right - half_width
  expect half_height < body.center.y < room.rack - half_height
}

// A pore's mouth is placed by `place`, and the water is kept out by `contact`.
test "the outline is where the water meets it, however it's tipped and dented" {
  (along, squeeze) = (each(-18.0, 0.0, 18.0), each(0.0, 1.0))
  var body = Body(point(60.0, 30.0))
  run(edit body, Grip { along, goal: point(60.0 + along, 30.0), squeeze }, 1.0, 87.0)
  expect along == 0.0 or body.angle.abs() > 0.05
  for x in -21..=21 {
    if body.is_covered_at(F64(x)) { continue }
    for side in [-1.0, 1.0] {
      edge = body.place(point(F64(x), side * half_height))
      expect body.contact(edge)?.depth.is_near(room.clearance, 0.55) == true
    }
  }
}

// A pull on some part of the sponge, toward a place that's at most 64 units from the spout.
data Tug { along: i8, to: (i8, i8), steps: u8, is_squeezing: Bool, is_wet: Bool }

fn Tug.grip(self) -> Grip {
  Grip {
    along: F64(@along) / 128.0 * 18.75,
    goal: tap.spout + point(F64(@to.0), F64(@to.1)) / 2.0,
    squeeze: if @is_squeezing { 1.0 } else { 0.0 },
  }
}

// The hand's top speed is two units in a step.
fn step_past_tap(edit body: Body, grip: Grip?, wetness: F64) {
  before = copy body.center
  body.step(grip, wetness, room.floor)
  expect not tap.overlaps(body) and (body.center - before).length() < 2.1
}

test "however it's pulled about, it stays out of the tap, doesn't jump, and comes away again" (
  tugs: List<Tug>,
  is_dropped: Bool,
) {
  set_time_limit(2m)
  var body = Body(point(60.0, 60.0))
  for tug in tugs {
    for _ in 0..tug.steps {
      step_past_tap(edit body, tug.grip(), if tug.is_wet { 1.0 } else { 0.3 })
    }
  }

  away = Grip { along: 0.0, goal: point(70.0, 14.0) }
  for _ in 0..120 {
    step_past_tap(edit body, if is_dropped { none } else { away }, 1.0)
  }

  expect if is_dropped { body.center.y > 70.0 } else { (body.center - away.goal).length() < 0.1 }
}

test "it comes to rest close beside the tap or below it, and slides from there into the stream" {
  (start, rest) =
    each((point(60.0, 20.0), point(73.8, 20.0)), (point(82.0, 60.0), point(82.0, 39.5)))
  var body = Body(start)
  run(edit body, Grip { along: 0.0, goal: point(82.0, 20.0) }, 1.0, room.floor)
  for _ in 0..60 {
    step_past_tap(edit body, Grip { along: 0.0, goal: point(82.0, 20.0) }, 1.0)
    expect (body.center - rest).length() < 0.3 and body.velocity.length() < 0.1
  }

  for _ in 0..60 {
    step_past_tap(edit body, Grip { along: 0.0, goal: point(82.0, 40.0) }, 1.0)
  }

  expect (body.center - point(82.0, 40.0)).length() < 0.1
}
