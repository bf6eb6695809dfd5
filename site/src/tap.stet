// The tap's shape, which is the same for the picture and the pointer, and the space around it that
// the sponge is kept out of.
import math
import shading { Vec2, cos, vec2 }
import ./draw/shapes { Solid, rod }
import ./room { Contact, Point, point }

// The middle of its mouth.
pub const spout = point(103.0, 25.0)

// How near to the brass a press has to be.
const slack = 2.0

// The sponge stays `berth` away from `corner`, and from all that's above it and to its right. That
// just clears the spout's lip, and leaves room under it for the stream to spread.
pub const corner = spout - point(0.0, 0.5)
const berth = 4.5

// `turn` is how far the handle is open, from 0.0 to 1.0.
pub fn solid(at: Vec2, turn: F32) -> Solid {
  mouth = spout.to_f32()

  // The neck is a quarter of a ring, from the pipe down to the spout.
  bend = mouth + vec2(7, -4)
  around = (at - bend).min(vec2(-0.001, -0.001)).normalize_or_zero() * 7 + bend
  neck = rod(at, around, around, 3.3, 3.3)
  pipe = rod(at, bend - vec2(0, 7), bend + vec2(300, -7), 3.3, 3.3)
  nozzle = rod(at, mouth - vec2(0, 4), mouth + vec2(0, 3), 3.3, 4.8)
  valve = rod(at, bend + vec2(3, -7), bend + vec2(3, -12), 4.4, 2.4)

  // The handle is seen from the side, so it looks shorter as it turns.
  (hub, arm) = (bend + vec2(3, -16.5), vec2(1.8 + 2.8 * cos(turn * 7.5).abs(), 0))
  handle = rod(at, hub - arm, hub + arm, 0.9, 0.9)
    .fused(rod(at, hub - arm, hub - arm, 1.5, 1.5), 0.4)
    .fused(rod(at, hub + arm, hub + arm, 1.5, 1.5), 0.4)
    .fused(rod(at, hub, hub + vec2(0, 4), 1.6, 1), 0.4)
  whole = neck.fused(pipe, 0.01).fused(nozzle, 0.01).fused(valve, 0.8).fused(handle, 0.3)
  Solid { distance: max(whole.distance, at.y - mouth.y), tilt: whole.tilt }
}

pub fn is_brass(at: Point, turn: F64) -> Bool { solid(at.to_f32(), F32(turn)).distance <= 0 }

// Whether there's brass at a place or within `slack` of it. A Solid's distance is too rough for
// that at the spout's lip, so this looks all around the place.
pub fn is_in_reach(at: Point, turn: F64) -> Bool {
  for k in 0..64 {
    angle = F64(k) / 64.0 * math.tau
    if is_brass(at + point(angle.cos(), angle.sin()) * slack, turn) { return true }
  }

  is_brass(at, turn)
}

// How far a ball has come into the space around the tap.
pub fn contact(center: Point, radius: F64) -> Contact? {
  apart = point(min(center.x - corner.x, 0.0), max(center.y - corner.y, 0.0))
  depth = berth + radius - apart.length()
  if depth <= 0.0 { return none }
  Contact { depth, outward: apart.normalize_or_zero(), velocity: Point.zero() }
}
