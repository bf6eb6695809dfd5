// For each frame of a try, how many steps it gets, and whether it gets a report.
fn run_frames(edit pace: Pace, tries: Size, gaps_ms: [F64]) -> List<(Int, Bool)> {
  var frames = List<(Int, Bool)>()
  for gap in gaps_ms {
    pace.run_until(pace.last_frame + gap)
    pace.follow_tries(tries)
    var steps = 0
    while pace.spend_step() { steps += 1 }
    frames.push((steps, pace.spend_report()))
  }

  frames
}

test "the world keeps real time down to 30 frames a second, and below that gets two steps a frame" {
  (rate, steps) = each((144, 60), (60, 60), (30, 60), (20, 40), (1, 2))
  var pace = Pace(0.0, 1)
  frames = run_frames(edit pace, 1, List.filled(rate, 1000.0 / F64(rate)))
  expect frames.sum(frame => frame.0) == steps
  expect (pace.skipped * F64(rate)).is_near(1.0 - F64(steps) / 60.0, 0.001)
}

test "a frame that's a little early or late gets one step, even after a slow one" {
  var pace = Pace(0.0, 1)
  frames = run_frames(edit pace, 1, [14.0, 19.0, 500.0, 14.0, 19.0, 19.0, 14.0])
  expect frames.map(frame => frame.0) == [1, 1, 2, 1, 1, 1, 1]
}

test "the first frame gets a report, and then each that's 150 ms after the last" {
  var pace = Pace(0.0, 1)
  frames = run_frames(edit pace, 1, [16.0, 149.0, 1.0, 149.0, 500.0])
  expect frames.map(frame => frame.1) == [true, false, true, false, true]
}

test "a pause is all skipped, and isn't caught up afterward" {
  var pace = Pace(0.0, 1)
  pace.pause_until(5000.0)
  expect pace.skipped == 5.0 and not pace.spend_step()
  expect run_frames(edit pace, 1, [16.0]) == [(1, true)]
}

test "a later try's frames go as the first one's do, whatever came before it" (
  earlier: List<u8>,
  gaps: List<u8>,
) {
  var first = Pace(0.0, 1), later = Pace(0.0, 1)
  _ = run_frames(edit later, 1, earlier.map(gap => F64(gap)))
  gaps_ms = [16.0] + gaps.map(gap => F64(gap))
  expect run_frames(edit later, 2, gaps_ms) == run_frames(edit first, 1, gaps_ms)
}
