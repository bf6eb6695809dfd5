// Shapes as distances, which are negative inside them, and the light that they all share.
import shading { Camera2d, Rgb, Rgba, Vec2, noise, saturate, smoothstep, sqrt, vec2, vec3, white }

// What every shader knows about the frame. `pixel` is the width of one pixel, in the room's units.
pub data View { camera: Camera2d, pixel: F32, time: F32 }

// How much of a pixel is inside a shape that's this far away.
pub fn View.coverage(self, distance: F32) -> F32 { saturate(0.5 - distance / @pixel) }

// Things that stand out from the wall cast their shadows this way.
pub const shadow_offset = vec2(1.1, 1.5)

pub fn box(at: Vec2, top_left: Vec2, bottom_right: Vec2, rounding: F32) -> F32 {
  past = (at - (top_left + bottom_right) / 2).abs() - (bottom_right - top_left) / 2 + rounding
  past.max(Vec2.zero()).length() + min(max(past.x, past.y), 0) - rounding
}

// Joins two shapes with a fillet of about this radius.
pub fn fuse(a: F32, b: F32, radius: F32) -> F32 {
  overlap = saturate(1 - (a - b).abs() / radius)
  min(a, b) - overlap * overlap * radius / 4
}

// A rounded thing as it's seen at one place: how far away it is, and which way its surface tilts.
pub data Solid { distance: F32, tilt: Vec2 }

// A rod with round ends, whose radius changes evenly along it.
pub fn rod(at: Vec2, from: Vec2, to: Vec2, from_radius: F32, to_radius: F32) -> Solid {
  along = saturate((at - from).dot(to - from) / max((to - from).length_squared(), 0.0001))
  (offset, radius) = (at - from.mix(to, along), from_radius + (to_radius - from_radius) * along)
  Solid { distance: offset.length() - radius, tilt: offset / max(radius, offset.length()) }
}

pub fn Solid.fused(self, other: Solid, radius: F32) -> Solid {
  share = smoothstep(-1, 1, (@distance - other.distance) / (radius + 0.5))
  Solid { distance: fuse(@distance, other.distance, radius), tilt: @tilt.mix(other.tilt, share) }
}

// Noise at three scales, from 0.0 to 1.0. Turning each one hides the grid that it's made on.
pub fn grain(at: Vec2) -> F32 {
  noise(at) * 0.55
    + noise(at.rotate(vec2(1.7, 1.3))) * 0.3
    + noise(at.rotate(vec2(2.1, -4.2))) * 0.15
}

// Lights a rounded thing from the upper left. `tilt` is 0 where it faces the viewer, and has a
// length of 1 at its outline.
pub fn glossy(color: Rgb, tilt: Vec2, shine: F32) -> Rgb {
  normal = vec3(tilt.x, tilt.y, sqrt(saturate(1 - tilt.length_squared())))
  facing = saturate(normal.dot(vec3(-0.42, -0.56, 0.71)))
  highlight = smoothstep(0.93, 0.995, normal.dot(vec3(-0.3, -0.4, 0.866)))
  color * color.mix(white, 0.45 + facing * 0.55) * (0.42 + facing * 0.7)
    + white * (highlight * shine)
}

// The tilt of a shape whose edges are rounded off over `radius`.
pub inline fn tilt_of(shape: fn(Vec2) -> F32, at: Vec2, radius: F32) -> Vec2 {
  here = shape(at)
  slope = vec2(shape(at + vec2(0.05, 0)) - here, shape(at + vec2(0, 0.05)) - here) / 0.05
  slope * saturate(1 + here / radius)
}

// A shape of this color, over the shadow that's cast at the same place.
pub fn over_shadow(color: Rgb, coverage: F32, shadow: F32) -> Rgba {
  alpha = coverage + (1 - coverage) * shadow
  (color * (coverage / max(alpha, 0.001))).with_alpha(alpha)
}
