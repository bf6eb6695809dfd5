// The brass tap and plug, the rack, and the tank in the bench that catches what's drained.
import gpu
import graphics { RenderPass }
import shading {
  Quad, Rgb, Rgba, Vec2, Vec3, exp, modulo, noise, rgb, saturate, sin, smoothstep, srgb, vec2,
  white,
}
import ../mix { Mix }
import ../plumbing { Plumbing }
import ../room
import ../tap
import ./pigments
import ./shapes { Solid, View, box, glossy, over_shadow, rod, shadow_offset }

const spout = tap.spout.to_f32()

// Metal mostly shows what's around it: the bright window above, and the dark bench below.
pub fn brass(tilt: Vec2) -> Rgb {
  toward_light = tilt.dot(vec2(-0.6, -0.8))
  sheen = smoothstep(-0.5, 0.6, toward_light) + smoothstep(-0.6, -0.95, toward_light) * 0.4
  glossy(rgb(0.3, 0.14, 0.03).mix(rgb(0.95, 0.62, 0.2), sheen), tilt * 0.9, 0.6)
}

// ## The tap

pub fn draw_tap(edit pass: RenderPass, view: View, pipes: Plumbing) {
  pass.draw_quads(
    gpu.Buffer.of([F32(pipes.handle_turn)]),
    :alpha,
    _ => Quad { center: spout + vec2(152, -10), across: vec2(162, 0), down: vec2(0, 16) },
    (pixel, turn) => {
      (solid, shade) = (
        tap.solid(pixel.position_2d(), turn),
        tap.solid(pixel.position_2d() - shadow_offset * 1.5, turn),
      )
      over_shadow(
        brass(solid.tilt),
        view.coverage(solid.distance),
        smoothstep(1.5, -1.5, shade.distance) * 0.5,
      )
    },
  )
}

// ## Under the sponge

// `level` runs from 0.0 to 1.0, and never quite gets there. `gush` is 1.0 while water pours in.
data Waste { plug_lift: F32, level: F32, gush: F32, paint: Vec3 }

const tank_top_left = vec2(22, 91.4)
const tank_bottom_right = vec2(98, 97.8)

pub fn draw_drain(
  edit pass: RenderPass,
  view: View,
  pipes: Plumbing,
  drained: Mix,
  loose_drops: Size,
) {
  waste = Waste {
    plug_lift: F32(pipes.plug_lift),
    level: 1 - exp(F32(F64(drained.water) / -1_300_000.0)),
    gush: F32(pipes.plug_lift * min(F64(loose_drops) / 500.0, 1.0)),
    paint: pigments.strength(drained),
  }

  pass.draw_quads(
    gpu.Buffer.of([waste]),
    :alpha,
    _ => Quad { center: vec2(room.plughole_x, 90), across: vec2(54, 0), down: vec2(0, 9) },
    (pixel, shown) => shown.color_at(pixel.position_2d(), view),
  )
}

fn Waste.color_at(self, at: Vec2, view: View) -> Rgba {
  (plug, wire) = (@plug(at), rack(at))
  if min(plug.distance, wire.distance) < view.pixel and at.y < room.floor - 0.1 {
    color = if plug.distance < wire.distance {
      brass(plug.tilt)
    } else {
      glossy(rgb(0.42, 0.5, 0.56), wire.tilt, 0.7)
    }

    return color.with_alpha(view.coverage(min(plug.distance, wire.distance)))
  }

  pipe = box(
    at,
    vec2(room.plughole_x - room.plughole_radius, room.floor - 3),
    vec2(room.plughole_x + room.plughole_radius, room.pipe_end),
    0,
  )
  hollow = min(pipe, box(at, tank_top_left, tank_bottom_right, 2))
  lining = brass(vec2(0, hollow * 1.6 - 0.9)).mix(brass(plug.tilt), view.coverage(plug.distance))
  color = @tank(at, hollow, view).mix(lining, view.coverage(min(-hollow, plug.distance)))
  color.with_alpha(view.coverage(max(hollow - 0.6, room.floor - 0.1 - at.y)))
}

fn Waste.tank(self, at: Vec2, hollow: F32, view: View) -> Rgb {
  from_pipe = (at.x - room.plughole_x).abs()
  waves = sin(from_pipe * 0.7 - view.time * 9) * @gush * 0.25
  surface = tank_bottom_right.y - @level * 6.2 + waves
  stream = from_pipe - @gush * (6.5 + noise(vec2(at.x, at.y * 0.4 - view.time * 22)) * 1.5) + 0.3
  streaks = noise(vec2(at.x * 1.6, at.y * 0.15 - view.time * 8))
    * view.coverage(max(stream, at.y - surface))
  liquid = rgb(0.6, 0.86, 0.95) * pigments.tint(@paint * 5) + white * (streaks * 0.3)
  rgb(0.8, 0.78, 0.72).mix(liquid, view.coverage(min(surface - at.y, stream)))
    * (1 - smoothstep(-2.2, 0, hollow) * 0.4)
}

// A cap on a stem, which pops up to let the water out.
fn Waste.plug(self, at: Vec2) -> Solid {
  cap = vec2(room.plughole_x, room.floor - @plug_lift * 2.8)
  span = vec2(room.plughole_radius, 0)
  rod(at, cap - span, cap + span, 1, 1).fused(rod(at, cap, cap + vec2(0, 3.6), 0.7, 0.7), 0.6)
}

// A wire that runs along the basin, on legs.
fn rack(at: Vec2) -> Solid {
  top: F32 = room.rack + 0.4
  leg = at.x - modulo(at.x + 4, 32) + 16
  rod(at, vec2(12, top), vec2(108, top), 0.3, 0.3)
    .fused(rod(at, vec2(leg, top), vec2(leg, room.floor), 0.3, 0.3), 0.4)
}
