import ./fixtures { key_places }
import ./plumbing { Plumbing }
import ./routine { Routine }

const sponge = Body(point(60.0, 60.0))

// ## Carrying and squeezing

fn stay(edit hand: Hand, x: F64, y: F64, is_pressed: Bool, steps: Int) {
  for _ in 0..steps { hand.step(Pointer { at: point(x, y), is_pressed }, sponge) }
}

test "holding still on the sponge squeezes it there, and releasing lets go once it has swollen" {
  var hand = Hand()
  stay(edit hand, 50.0, 63.0, true, 60)
  expect hand.grip() == Grip { along: -10.0, goal: point(50.0, 60.0), squeeze: 1.0 }
  stay(edit hand, 90.0, 20.0, false, 30)
  expect hand.grip() is some(grip) and grip.squeeze < 0.4 and grip.goal == point(50.0, 60.0)
  stay(edit hand, 90.0, 20.0, false, 60)
  expect hand.grip() is none
}

test "dragging carries the sponge without squeezing it" {
  var hand = Hand()
  for k in 0..=60 { stay(edit hand, 60.0, 60.0 - F64(k) * 0.5, true, 1) }
  expect hand.grip() == Grip { along: 0.0, goal: point(60.0, 30.0), squeeze: 0.0 }
}

test "a press that begins away from the sponge never takes hold of it" {
  var hand = Hand()
  stay(edit hand, 20.0, 60.0, true, 5)
  stay(edit hand, 60.0, 60.0, true, 30)
  expect hand.grip() is none and hand.presence == 0.0
}

test "a press somewhere new starts a new squeeze" {
  var hand = Hand()
  stay(edit hand, 50.0, 60.0, true, 60)
  stay(edit hand, 75.0, 60.0, false, 2)
  stay(edit hand, 75.0, 60.0, true, 1)
  expect hand.grip() == Grip { along: 15.0, goal: point(75.0, 60.0), squeeze: 0.0 }
}

// A press on the sponge, a drag to anywhere, and a pause after letting go.
data Gesture { along: i8, to: (i8, i8), held_steps: u8, released_steps: u8 }

test "whatever came before, a press takes the sponge where it is, and a drag moves it as far" (
  gestures: List<Gesture>,
) {
  var hand = Hand()
  for gesture in gestures {
    from = sponge.center + point(F64(gesture.along) / 5.0, 0.0)
    drag = point(F64(gesture.to.0), F64(gesture.to.1))
    stay(edit hand, from.x, from.y, true, 1)
    expect hand.grip() is some(grip)
      and (grip.goal - sponge.carry(point(grip.along, 0.0))).length() < 0.001

    stay(edit hand, from.x + drag.x, from.y + drag.y, true, 1 + Int(gesture.held_steps))
    expect hand.grip() is some(grip)
      and (grip.goal - sponge.carry(point(grip.along, 0.0)) - drag).length() < 0.001
    stay(edit hand, from.x, from.y, false, 1 + Int(gesture.released_steps))
  }
}

// ## Stamping

// A hand and a sponge in an empty basin. `stamps` counts the landings, as the world does, and
// `hardest` is the hardest that the sponge has been squeezed.
data Bench {
  wetness: F64 = 1.0,
  hand: Hand = Hand(),
  body: Body = sponge,
  stamps: Int = 0,
  hardest: F64 = 0.0,
}

fn Bench.step(edit self, pointer: Pointer?) {
  was_flat = @hand.flatness() == 1.0
  @hand.step(pointer, @body)
  if @hand.flatness() == 1.0 and not was_flat { @stamps += 1 }
  @hardest = max(@hardest, @hand.grip()?.squeeze else 0.0)
  @body.step(@hand.grip(), @wetness, room.floor)
}

fn Bench.hold_at(edit self, at: Point, steps: Int) {
  for _ in 0..steps { @step(Pointer { at, is_pressed: true }) }
}

// A place on the sponge or within reach of it, which is measured from its middle.
data Handhold { across: i8, down: i8 }

fn Handhold.place(self) -> Point { sponge.center + point(F64(@across) / 4.5, F64(@down) / 9.0) }

test "holding still over the paper stamps the sponge, however it was picked up" {
  (along, hesitation) = (each(-18.0, 10.0, 18.0), each(1, 60))
  var hand = Hand(), held = Body(point(60.0, 60.0))
  for k in 0..320 {
    at = if k < hesitation { point(60.0, 60.0) } else { paper.center + point(4.0, 3.0) }
    hand.step(Pointer { at: at + point(along, 0.0), is_pressed: true }, held)
    held.step(hand.grip(), 1.0, 87.0)
  }

  expect hand.flatness() == 1.0 and hand.grip() is some(grip) and grip.squeeze < 0.01
  expect (held.center - paper.center).length() < 0.2
}

test "a sponge is pressed on the paper only once it's centered on the sheet" {
  (gap, flatness) = each((2.4, 1.0), (2.6, 0.0))
  held = Body(paper.center + point(0.6, 0.8) * gap)
  var hand = Hand()
  for _ in 0..120 {
    hand.step(Pointer { at: held.center, is_pressed: true }, held)
  }

  expect hand.flatness() == flatness
}

// How far the sponge's middle is from the paper's, across or down, whichever is more.
fn gap_to_paper(body: Body) -> F64 {
  max((body.center.x - 34.0).abs(), (body.center.y - 21.5).abs())
}

// Takes hold of the sponge, moves the pointer and holds it still. What should come of that is found
// by carrying a second sponge as far, with no hand, and seeing where its middle stops.
fn expect_stamp_or_squeeze(taken_at: Point, drag: Point, wetness: F64) {
  var bench = Bench { wetness }, carried = copy sponge
  bench.hold_at(taken_at, 1)
  grip = bench.hand.grip() else panic("it wasn't taken")
  for _ in 0..300 {
    carried.step(Grip { ..grip, goal: grip.goal + drag }, wetness, room.floor)
  }

  bench.hold_at(taken_at + drag, 300)
  if gap_to_paper(carried) < 8.99 { expect bench.stamps == 1 and bench.hardest == 0.0 }
  if gap_to_paper(carried) > 9.01 { expect bench.stamps == 0 and bench.hardest == 1.0 }
}

test "a sponge that's held still is stamped if its own middle is at the paper, or else squeezed" (
  taken: Handhold,
  to: (i8, i8),
  wetness: u8,
) {
  drag = paper.center + point(F64(to.0), F64(to.1)) / 2.0 - sponge.center
  expect_stamp_or_squeeze(taken.place(), drag, F64(wetness) / 255.0)
}

test "the paper reaches just nine units, even for a middle that hangs below the hand" {
  set_time_limit(2m)
  (along, wetness) = (each(-24.0, -9.0, 0.0, 18.0), each(0.35, 1.0))
  for k in 70..=95 {
    edge = F64(k) / 10.0
    for middle in [point(edge, -30.0), point(-30.0, edge), point(edge, edge)] {
      drag = paper.center + middle - sponge.center
      expect_stamp_or_squeeze(sponge.center + point(along, 0.0), drag, wetness)
    }
  }
}

test "pulling away by more than a tremble cancels a stamp, at any moment before it lands" {
  (from, to) = each(
    (point(0.0, 0.0), point(9.5, 0.0)),
    (point(0.0, 0.0), point(0.0, 9.5)),
    (point(8.5, 0.0), point(12.0, 0.0)),
  )
  for flatness in [0.01, 0.3, 0.97] {
    var bench = Bench {}
    bench.hold_at(sponge.center, 1)
    while bench.hand.flatness() < flatness { bench.hold_at(paper.center + from, 1) }
    bench.hold_at(paper.center + to, 240)
    expect bench.stamps == 0 and bench.hardest == 1.0
  }
}

// The player leaves off anywhere, at any stage of a squeeze or a stamp.
test "an order to squeeze does so wherever the sponge was left, and never presses it on the paper" (
  to: (i8, i8),
  held_steps: u8,
  released_steps: u8,
  key: u8,
) {
  var bench = Bench {}
  bench.hold_at(sponge.center, 1)
  bench.hold_at(paper.center + point(F64(to.0), F64(to.1)) / 2.0, Int(held_steps))
  for _ in 0..=Int(released_steps) / 8 { bench.step(none) }

  along = key_places[key % 5]
  var moves = Routine([:squeeze(along)]), has_squeezed = false
  while not moves.is_done() {
    bench.step(moves.step(bench.body, Plumbing()))
    expect bench.hand.flatness() == 0.0
    if bench.hand.grip() is some(grip) and grip.squeeze == 1.0 {
      has_squeezed = (grip.along - along).abs() < 3.5
    }
  }

  expect has_squeezed
}

// ## One stamp for a hold

// The pointer swings up to a unit and a half each way, about a place where the sponge's middle is
// at the paper. `rate` is in radians for each step.
fn expect_one_stamp(along: F64, middle: Point, swing: Point, rate: F64) {
  var bench = Bench {}
  bench.hold_at(sponge.center + point(along, 0.0), 1)
  hang = point(0.0, along * along * 0.004)
  at = paper.center + middle + point(along, 0.0) - hang
  for k in 0..600 { bench.hold_at(at + swing * (F64(k) * rate).sin(), 1) }
  expect bench.stamps == 1
}

test "a sponge that's held at the paper is stamped exactly once, however the hand trembles" (
  along: i8,
  middle: (i8, i8),
  swing: (i8, i8),
  rate: u8,
) {
  expect_one_stamp(
    F64(along) / 7.0,
    point(F64(middle.0), F64(middle.1)) / 14.5,
    point(F64(swing.0), F64(swing.1)) / 122.0,
    F64(rate) / 100.0,
  )
}

test "a trembling hand stamps once, even if every swing goes past the nine units" {
  set_time_limit(2m)
  along = each(-18.0, 0.0, 18.0)
  for middle in [point(8.8, 0.0), point(0.0, 8.8), point(8.8, 8.8)] {
    for swing in [point(0.5, 0.0), point(0.0, 0.5), point(0.0, 1.5), point(1.0, -1.0)] {
      for rate in [0.05, 0.2, 0.6, 1.0, 2.5] { expect_one_stamp(along, middle, swing, rate) }
    }
  }
}

// Whether the sheet, which ends 63 across and 37.5 down, is behind the sponge's upper face. Its
// rounded corners are left out.
fn is_face_on_sheet(body: Body) -> Bool {
  for x in -21..=21 {
    at = body.place(point(F64(x), -half_height))
    if at.x < 62.5 and at.y < 37.0 { return true }
  }

  false
}

test "wherever one hold takes the sponge, it leaves the sheet between any two stamps" (
  taken: Handhold,
  stops: List<(i8, i8, u8)>,
) {
  var bench = Bench {}, earned = 1
  bench.hold_at(taken.place(), 1)
  at_paper = taken.place() + paper.center - sponge.center
  for (across, down, steps) in stops {
    away = at_paper + point(F64(across), F64(down)) / 3.0
    for k in 0..240 + Int(steps) {
      bench.hold_at(if k < 240 { at_paper } else { away }, 1)
      if not is_face_on_sheet(bench.body) { earned = bench.stamps + 1 }
      expect bench.stamps <= earned
    }
  }
}

test "a sponge stamps again if it was wholly off the sheet, and not if an edge or a corner stayed on" {
  (middle, stamps) = each(
    (point(34.0, 47.5), 1),
    (point(34.0, 49.0), 2),
    (point(82.0, 46.0), 1),
    (point(82.0, 49.0), 2),
  )
  var bench = Bench {}
  bench.hold_at(sponge.center, 1)
  bench.hold_at(paper.center, 240)

  // It's carried gently, so that it stays level.
  for k in 0..600 { bench.hold_at(paper.center.mix(middle, F64(k) / 600.0), 1) }
  for k in 0..600 { bench.hold_at(middle.mix(paper.center, F64(k) / 600.0), 1) }
  bench.hold_at(paper.center, 240)
  expect bench.stamps == stamps
}
