// Turns the browser's frames, which come at any rate, into the world's steps, which are all the
// same length. It also says when the panel is due a report.
import ./room { step_seconds }

// The numbers would be a blur if they changed on every frame.
const report_interval_ms = 150.0

// This keeps a frame that's a little early or late from having no step, or two.
const head_start = step_seconds / 4.0

// Two steps in a frame keep the world at full speed down to 30 frames a second. A slower machine
// slows the world, since more steps would only make its frames later still. The head start is on
// top of the two, so that it's still there after a slow frame.
const most_unspent = 2.0 * step_seconds + head_start

// The latest frame's time is either `played` by the world or `skipped`. `unspent` is the played
// time that no step has used yet. Those three are in seconds, and the two moments are in
// milliseconds.
pub type Pace {
  last_frame: F64,
  last_report: F64,
  timed_try: Size,
  unspent: F64 = head_start,
  played: F64 = 0.0,
  pub readonly skipped: F64 = 0.0,
}

pub fn Pace.new(now: F64, tries: Size) -> Pace {
  Pace { last_frame: now, last_report: now - report_interval_ms, timed_try: tries }
}

pub fn Pace.run_until(edit self, now: F64) { @begin_frame(now, most_unspent - @unspent) }

pub fn Pace.pause_until(edit self, now: F64) { @begin_frame(now, 0.0) }

fn Pace.begin_frame(edit self, now: F64, most_played: F64) {
  gap = (now - replace(edit @last_frame, now)) / 1000.0
  @played = min(gap, most_played)
  @skipped = gap - @played
  @unspent += @played
}

// Each try's steps and reports fall among its frames as the first one's did, so that the same keys
// at the same moments end the same way.
pub fn Pace.follow_tries(edit self, tries: Size) {
  if tries == @timed_try { return }
  (@timed_try, @unspent) = (tries, head_start + @played)
  @last_report = @last_frame - report_interval_ms
}

// If a step is due, this counts it as taken and returns true.
pub fn Pace.spend_step(edit self) -> Bool {
  is_due = @unspent >= step_seconds
  if is_due { @unspent -= step_seconds }
  is_due
}

// If a report is due, this counts it as made and returns true.
pub fn Pace.spend_report(edit self) -> Bool {
  is_due = @last_frame - @last_report >= report_interval_ms
  if is_due { @last_report = @last_frame }
  is_due
}
