fn run(edit body: Body, grip: Grip?, wetness: F64, level: F64) {
  for _ in 0..400 { body.step(grip, wetness, level) }
}

test "a full sponge sinks to the rack, and a wrung one floats" {
  var body = Body(point(60.0, 30.0))
  run(edit body, none, 1.0, 50.0)
  expect (body.center.y + half_height).is_near(room.rack, 0.1)
  run(edit body, none, 0.3, 50.0)
  expect 0.4 < body.share_below(50.0) < 0.7
}

test "a squeeze flattens only the foam near the fingers, and it springs back" {
  var body = Body(point(60.0, 60.0))
  run(edit body, Grip { along: -14.0, goal: point(46.0, 60.0), squeeze: 1.0 }, 1.0, 50.0)
  expect body.stretch_at(point(-14.0, -9.0)) < 0.3
  expect body.stretch_at(point(20.0, -9.0)) > 0.95
  expect body.is_covered_at(-14.0) and not body.is_covered_at(0.0)
  expect body.contact(point(46.0, 52.0)) is not none  // A finger is there.
  expect body.contact(point(56.0, 50.0)) is none
  expect body.contact(point(80.0, 52.0))?.outward.y.is_near(-1.0, 0.01) == true

  run(edit body, none, 1.0, 50.0)
  expect body.stretch_at(point(-14.0, -9.0)) > 0.99
}

test "foam is never turned inside out" (first: i8, second: i8, x: i8, y: i8) {
  var body = Body(point(60.0, 60.0))
  for along in [first, second] {
    body.step(Grip { along: F64(along) / 6.0, goal: body.center, squeeze: 1.0 }, 1.0, 50.0)
  }

  expect 0.05 < body.stretch_at(point(F64(x) / 128.0 * half_width, F64(y) / 128.0 * 10.0)) <= 1.001
}

test "it can't be carried out of the basin's sides or through the rack" (x: i16, y: i16) {
  var body = Body(point(60.0, 60.0))
  run(edit body, Grip { along: 10.0, goal: point(F64(x), F64(y)) }, 1.0, 50.0)
  expect room.left + half_width < body.center.x < room.right - half_width
  expect half_height < body.center.y < room.rack - half_height
}

// A pore's mouth is placed by `place`, and the water is kept out by `contact`.
test "the outline is where the water meets it, however it's tipped and dented" {
  (along, squeeze) = (each(-18.0, 0.0, 18.0), each(0.0, 1.0))
  var body = Body(point(60.0, 30.0))
  run(edit body, Grip { along, goal: point(60.0 + along, 30.0), squeeze }, 1.0, 87.0)
  expect along == 0.0 or body.angle.abs() > 0.05
  for x in -21..=21 {
    if body.is_covered_at(F64(x)) { continue }
    for side in [-1.0, 1.0] {
      edge = body.place(point(F64(x), side * half_height))
      expect body.contact(edge)?.depth.is_near(room.clearance, 0.55) == true
    }
  }
}
