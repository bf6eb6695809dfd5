// The loose water. Each drop is drawn as a soft blot, and the water is wherever the blots pile up.
import gpu
import graphics { Frame, Texture }
import shading {
  Camera2d, Quad, Rgb, Vec2, Vec3, noise, rgb, rgba, saturate, sin, smoothstep, transparent, vec2,
  white,
}
import ../mix { Mix }
import ../room
import ../water { Drop }
import ./pigments
import ./shapes { View }

const room_size = vec2(room.width, room.height)
const blot_radius: F32 = 1.7

// One drop by itself makes a blot of 1.0, and deep water comes to about 4.5.
const surface_level: F32 = 0.8

data Blot { at: Vec2, size: F32, paint: Vec3 }

fn blots_of(drops: [Drop], mixes: [Mix]) -> List<Blot> {
  List.filled_by(drops.size, k => Blot {
    at: drops[k].at.to_f32(),
    size: F32(F64(mixes[k].water) / F64(room.drop_volume)),
    paint: pigments.strength(mixes[k]),
  })
}

// Alpha is how much water there is at each place in the room, and the colors are its pigments.
pub fn gather(edit frame: Frame, drops: [Drop], mixes: [Mix]) -> Texture {
  blots = gpu.Buffer.of(blots_of(drops, mixes))
  frame.render_to_texture(600, 495, transparent, (edit pass) => {
    pass.camera = Camera2d { top_left: Vec2.zero(), size: room_size }
    pass.draw_quads(
      blots,
      :sum,
      blot => Quad.square(blot.at, blot_radius),
      (pixel, blot) => {
        nearness = saturate(1 - (pixel.uv * 2 - 1).length_squared())
        rgba(blot.paint.x, blot.paint.y, blot.paint.z, 1) * (nearness.powi(3) * blot.size)
      },
    )
  })
}

fn depth_at(blots: Texture, at: Vec2) -> F32 { blots.sample(at / room_size).a }

// The room as it's seen through whatever water is in front of it.
pub fn color_at(at: Vec2, view: View, blots: Texture, behind: Texture) -> Rgb {
  dry = behind.sample((at - view.camera.top_left) / view.camera.size).rgb()
  is_outside = at.x < room.left or at.x > room.right or at.y > room.floor + 1 or at.y < 0
  depth = depth_at(blots, at)
  if is_outside or depth < surface_level * 0.5 { return dry }

  slope = vec2(
    depth_at(blots, at + vec2(0.3, 0)) - depth_at(blots, at - vec2(0.3, 0)),
    depth_at(blots, at + vec2(0, 0.3)) - depth_at(blots, at - vec2(0, 0.3)),
  ) / 0.6
  edge = smoothstep(2.6, surface_level, depth)
  bent = at + ripple(at, view.time) * 0.25 + slope * edge * 0.5
  seen = behind.sample((bent - view.camera.top_left) / view.camera.size).rgb()

  // Against the dark wall, water shows by the light that it catches.
  lit = seen.mix(rgb(0.8, 1, 1.05), smoothstep(room.rim + 2, room.rim, at.y) * 0.75)
    * (1 + caustics(at, view.time) * 0.2)
  clear = rgb(0.74, 0.93, 0.97).mix(rgb(0.5, 0.82, 0.92), smoothstep(50, 95, at.y))
  meniscus = white.mix(rgb(0.3, 0.58, 0.7), edge.powi(3))
  glint = smoothstep(0.5, 0, (depth - 1.9).abs()) * smoothstep(0.8, 2, slope.y + slope.x * 0.4)
  wet = lit * clear * meniscus * pigments.tint(paint_at(blots, at, view.time))
    + white * (glint * 0.45)
  dry.mix(wet, view.coverage((surface_level - depth) / max(slope.length(), 0.2)))
}

// Something that's dipped in the water, with the clouds of paint drifting in front of it. The
// fingertips push the drops aside, so everything well below `level` counts as wet.
pub fn veiled(color: Rgb, at: Vec2, view: View, blots: Texture, level: F32) -> Rgb {
  wetness = max(smoothstep(0.7, 1.1, depth_at(blots, at)), smoothstep(level + 1, level + 6, at.y))
  paint = paint_at(blots, at, view.time) * saturate(depth_at(blots, at) / 3)
  cloud = rgb(0.55, 0.78, 0.85) * pigments.tint(paint)
  color.mix(cloud, wetness * (0.1 + 0.7 * saturate((paint.x + paint.y + paint.z) * 1.2)))
}

// Looking a little to one side, by an amount that wanders, hides the shapes of the single drops.
fn paint_at(blots: Texture, at: Vec2, time: F32) -> Vec3 {
  blot = blots.sample((at + ripple(at * 3.5, time) * 0.45) / room_size)
  paint = blot.xyz() * (3 / max(blot.a, 0.05))

  // The basin is deep from front to back, so even a faint cloud shows in it.
  paint / max(paint.x + paint.y + paint.z, 0.01).pow(0.3)
}

fn ripple(at: Vec2, time: F32) -> Vec2 {
  vec2(noise(at * 0.22 + vec2(time * 0.5, 0)), noise(at * 0.22 + vec2(9, time * 0.4))) * 2 - 1
}

// The net of bright lines that the surface focuses sunlight into, from 0.0 to 1.0.
fn caustics(at: Vec2, time: F32) -> F32 {
  slanted = vec2(at.x - at.y * 0.62, at.y * 0.55) * 0.17
  drift = vec2(0.23, 0.11) * time
  net = 1 - (noise(slanted + drift) - noise(slanted.rotate(vec2(0.7, 1.1)) - drift)).abs()
  net.powi(12) * smoothstep(95, 50, at.y)
}
