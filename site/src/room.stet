// Where things are. Lengths are in units of about two millimeters, with y running down.
import vectors

pub type Point = vectors.Vec2<F64>

pub inline fn point(x: F64, y: F64) -> Point { vectors.vec2(x, y) }

// The world always moves on by this much at a time.
pub const step_seconds = 1.0 / 60.0

// This is far weaker than on Earth, so that a splash lasts long enough to watch.
pub const gravity = 170.0

pub const width = 120.0
pub const height = 99.0

// These are the basin's inner faces.
pub const left = 6.0
pub const right = 114.0
pub const rim = 42.0
pub const floor = 87.0

// A fresh basin comes up to here, with a full sponge in it.
pub const fill_line = 50.0

pub const plughole_x = 60.0
pub const plughole_radius = 7.5

// The pipe under the plug comes down to here.
pub const pipe_end = 93.0

// A wire rack keeps the sponge off the floor, which leaves room for a thumb and for water to drain.
pub const rack = 82.0

// A full drop holds this many microliters, and covers this much of the picture.
pub const drop_volume = 100
pub const drop_area = 0.5

// Drops stay this far from anything solid.
pub const clearance = 0.3

// Where something solid has been entered: how far, the way out, and how its surface is moving.
pub data Contact { depth: F64, outward: Point, velocity: Point }

pub fn is_over_plughole(at: Point) -> Bool { (at.x - plughole_x).abs() < plughole_radius }
