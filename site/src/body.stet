// The sponge as a solid thing: where it is, and how it's dented. A place "at rest" is measured from
// the middle of a sponge that's level and unsqueezed.
import math
import ./room { Contact, Point, point, step_seconds }
import ./tap

pub const half_width = 24.75
pub const half_height = 10.75
pub const corner_radius = 3.2

// The dents are kept at this many evenly spaced stations along the top and the bottom.
const stations = 67

// How deep the hardest squeeze goes into each face.
pub const deepest_dent = 8.1

// The share of its dent that the sponge recovers in each step.
pub const recovery = 0.035

// Two fingers press on the top, this far to each side of the thumb that's under it.
pub const finger_spread = 4.7
pub const finger_radius = 5.0

// A gap is left at each side for water to get past.
const side_gap = 2.5

// Its middle goes no farther left or up than this.
const top_left_stop = point(room.left + half_width + side_gap, 14.0)

// How the sponge is being held. `along` is where the thumb is on it, `goal` is where in the room
// that spot should be, and `squeeze` runs from 0.0 to 1.0. So does `flatness`, which is how
// hard its cut face is pressed against the wall.
pub data Grip { along: F64, goal: Point, squeeze: F64 = 0.0, flatness: F64 = 0.0 }

// `sag` is how far a part that's a whole length away from `held_at` hangs down. `fingertips` is how
// much of the dents' depth is taken up by the fingers that made them. `wetness` is as of its last
// step.
pub type Body {
  pub readonly center: Point,
  pub readonly velocity: Point = Point.zero(),
  pub readonly angle: F64 = 0.0,
  facing: Point = point(1.0, 0.0),
  spin: F64 = 0.0,
  sag: F64 = 0.0,
  sag_speed: F64 = 0.0,
  held_at: F64 = 0.0,
  wetness: F64 = 1.0,
  top_dents: List<F64> = List.filled(stations, 0.0),
  bottom_dents: List<F64> = List.filled(stations, 0.0),
  fingertips: List<F64> = List.filled(stations, 0.0),
}
  claim @top_dents.size == stations
    and @bottom_dents.size == stations
    and @fingertips.size == stations

pub fn Body.new(center: Point) -> Body { Body { center } }

// ## Its shape

fn dent_at(dents: [F64], x: F64) -> F64 {
  place = ((x / half_width + 1.0) / 2.0).clamp(0.0, 1.0) * F64(stations - 1)
  station = place.to_int_clamped(0, stations - 2)
  dents[station] + (dents[station + 1] - dents[station]) * (place - F64(station))
}

fn Body.droop_at(self, x: F64) -> F64 { @sag * ((x - @held_at) / (2.0 * half_width)).powi(2) }

// Where a place at rest has been pushed to, before the sponge is turned and moved.
fn Body.deformed(self, rest: Point) -> Point {
  (top, bottom) = (dent_at(@top_dents, rest.x), dent_at(@bottom_dents, rest.x))
  depth = (rest.y / half_height + 1.0) / 2.0

  // Foam collapses next to the fingers first, so a light squeeze hardly reaches its core.
  unevenness = 0.85 * (1.0 - (top + bottom) / (2.0 * half_height))
  eased = depth + unevenness * (depth * math.tau).sin() / math.tau
  point(rest.x, rest.y + top * (1.0 - eased) - bottom * eased + @droop_at(rest.x))
}

// Where in the room a place at rest is now.
pub fn Body.place(self, rest: Point) -> Point {
  claim never panics

  @center + @deformed(rest).rotate(@facing)
}

// The same for a place that moves and droops with the sponge, but isn't dented with it.
pub fn Body.carry(self, rest: Point) -> Point {
  @center + (rest + point(0.0, @droop_at(rest.x))).rotate(@facing)
}

// A place in the room, as it's measured from the sponge's middle and along its length.
pub fn Body.relative(self, at: Point) -> Point {
  (at - @center).rotate(point(@facing.x, -@facing.y))
}

// How much of its height is left to the foam around a place at rest.
pub fn Body.stretch_at(self, rest: Point) -> F64 {
  @deformed(rest + point(0.0, 0.5)).y - @deformed(rest - point(0.0, 0.5)).y
}

// Whether there's a finger on the top and the bottom, this far along the sponge.
pub fn Body.is_covered_at(self, x: F64) -> Bool { dent_at(@fingertips, x) > 0.5 }

// How far a drop is inside the sponge, or inside the fingertips that are sunk in it.
pub fn Body.contact(self, at: Point) -> Contact? {
  if (at.y - @center.y).abs() > 22.0 or (at.x - @center.x).abs() > 29.0 { return none }
  local = @relative(at)
  filled = dent_at(@fingertips, local.x)
  top = max(dent_at(@top_dents, local.x) - filled, 0.0)
  bottom = max(dent_at(@bottom_dents, local.x) - filled, 0.0)
  (middle, half) = ((top - bottom) / 2.0 + @droop_at(local.x), half_height - (top + bottom) / 2.0)
  side = point(local.x.sign(), (local.y - middle).sign())
  past = point(local.x.abs() - half_width, (local.y - middle).abs() - half) + corner_radius
  corner = past.max(Point.zero())
  depth = corner_radius + room.clearance - corner.length() - min(max(past.x, past.y), 0.0)
  if depth <= 0.0 { return none }

  outward = corner.normalize() else if past.x > past.y { point(1.0, 0.0) } else { point(0.0, 1.0) }
  Contact { depth, outward: (outward * side).rotate(@facing), velocity: @velocity_at(at) }
}

pub fn Body.velocity_at(self, at: Point) -> Point {
  @velocity + (at - @center).perpendicular() * @spin
}

// How much of the sponge is below this level, from 0.0 to 1.0.
pub fn Body.share_below(self, level: F64) -> F64 {
  ((@center.y + half_height - level) / (2.0 * half_height)).clamp(0.0, 1.0)
}

// ## Moving

// Where its middle will come to rest, if this grip holds it up in the air and away from the tap.
pub fn Body.destination(self, grip: Grip) -> Point {
  angle = -tipping(grip.along, @wetness)
  (grip.goal - point(angle.cos(), angle.sin()) * grip.along).max(top_left_stop)
}

// How far its own weight turns it, when it's held this far from its middle.
fn tipping(along: F64, weight: F64) -> F64 { along * weight * 0.004 }

// `wetness` is the share of its pores' room that holds water, and `level` is the water's surface.
pub fn Body.step(edit self, grip: Grip?, wetness: F64, level: F64) {
  (before, sunk) = (@velocity, @share_below(level))
  @wetness = wetness

  // The foam itself is a little denser than water, so it floats only while it holds some air.
  weight = 1.0 - sunk / (0.3 + 0.85 * wetness)
  if grip is some(held) { @follow(held, sunk) } else { @drift(weight, sunk) }
  @center += @velocity * step_seconds
  @stay_in_basin(is_held: grip is not none)
  @stay_out_of_tap()
  @wobble(grip, max(weight, 0.0) * wetness, (@velocity.y - before.y) / step_seconds)

  // Its end may have swung back toward the tap.
  @stay_out_of_tap()
  @dent(grip)
}

fn Body.follow(edit self, grip: Grip, sunk: F64) {
  wanted = (grip.goal - @carry(point(grip.along, 0.0))) * 9.0

  // Moving it any faster than this, above all upward, would throw the water across the room.
  limit = point(110.0, 48.0).mix(point(34.0, 24.0), min(sunk * 3.0, 1.0))
  @velocity = @velocity.mix(wanted.min(limit).max(-limit), 0.22)
}

fn Body.drift(edit self, weight: F64, sunk: F64) {
  @velocity.y = min(@velocity.y + room.gravity * max(weight, -0.6) * step_seconds, 60.0)
  @velocity *= 1.0 - (0.4 + min(sunk * 40.0, 6.0)) * step_seconds
}

fn Body.stay_in_basin(edit self, is_held: Bool) {
  // The thumb needs room underneath.
  reach = point(half_width + side_gap, half_height + @facing.y.abs() * half_width)
  lowest = room.rack - reach.y - (if is_held { 2.0 } else { 0.0 })

  // Up by the tap, the gap on the right widens, for the stream to run off through.
  rightmost = room.right - reach.x - ((54.0 - @center.y) * 0.3).clamp(0.0, 4.0)
  inside = @center.min(point(rightmost, lowest)).max(top_left_stop)
  if inside.x != @center.x { @velocity.x = 0.0 }
  if inside.y != @center.y { @velocity.y = 0.0 }
  @center = point(inside.x, max(inside.y, @center.y - 0.25))
}

// Its outline is `corner_radius` outside a square-cornered core. What comes nearest to the tap is
// one of the core's two right corners, or else the part that's under the spout. It's stopped only
// in that direction, so it slides along.
fn Body.stay_out_of_tap(edit self) {
  core = point(half_width, half_height) - corner_radius
  local = @relative(tap.corner)
  by_spout = (local - point(0.0, @droop_at(local.x))).min(core).max(-core)
  for rest in [by_spout, point(core.x, -core.y), core] {
    contact = tap.contact(@carry(rest), corner_radius) else continue
    @center += contact.outward * contact.depth
    @velocity -= contact.outward * min(@velocity.dot(contact.outward), 0.0)
  }
}

// A wet sponge that's held by one end tips and droops, and a jolt sets it swinging.
fn Body.wobble(edit self, grip: Grip?, weight: F64, jolt: F64) {
  @held_at += ((grip?.along else 0.0) - @held_at) * 0.15
  hanging = if grip is some(held) { weight * (1.0 - held.flatness) } else { 0.0 }

  // It also tips as it's lifted, which spills the water that's on top of it.
  lean = @velocity.x * 0.0012 - tipping(@held_at, hanging) - min(@velocity.y, 0.0) * 0.006
  @spin += ((lean - @angle) * 50.0 - @spin * 8.0) * step_seconds
  @angle += @spin * step_seconds
  @facing = point(@angle.cos(), @angle.sin())
  @sag_speed += ((hanging * 3.0 - @sag) * 130.0 - @sag_speed * 6.0 - jolt.clamp(-900.0, 900.0))
    * step_seconds
  @sag = (@sag + @sag_speed * step_seconds).clamp(-6.0, 6.0)
}

fn Body.dent(edit self, grip: Grip?) {
  (along, depth) = (grip?.along else 0.0, (grip?.squeeze else 0.0) * deepest_dent)
  for station in 0..stations {
    x = (F64(station) / F64(stations - 1) * 2.0 - 1.0) * half_width - along
    past_thumb = max(x.abs() - finger_spread, 0.0)
    roundness = max(1.0 - (past_thumb / (finger_radius - 0.6)).powi(2), 0.0).sqrt()
    @fingertips[station] = max(@fingertips[station] * 0.85, depth * roundness)
    thumb = imprint(past_thumb, depth)

    // A ridge of foam rises between the two fingers.
    fingers = thumb - depth * 0.24 * (-(x / 2.0).powi(2)).exp()
    @top_dents[station] = max(@top_dents[station] * (1.0 - recovery), fingers)
    @bottom_dents[station] = max(@bottom_dents[station] * (1.0 - recovery), thumb)
  }
}

// The dent at this distance from the middle of a fingertip. The foam around it is dragged down too.
fn imprint(distance: F64, depth: F64) -> F64 { depth / (1.0 + (distance / 7.0).powi(2)).powi(2) }
