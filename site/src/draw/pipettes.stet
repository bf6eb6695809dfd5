// The droppers: glass tubes of paint with rubber bulbs, which hang in brass clips.
import gpu
import graphics { RenderPass }
import shading { Quad, Rgba, Vec2, Vec3, exp, rgb, smoothstep, srgb, vec2 }
import ../droppers { Dropper, Droppers, tip, top }
import ./fittings { brass }
import ./pigments
import ./shapes { Solid, View, glossy, over_shadow, rod, shadow_offset }

const bulb_rubber = srgb(0xf3e6c8)
const collar_y: F32 = top + 8

// `pinch` is 1.0 just as it drips.
data Pipette { x: F32, paint: Vec3, pinch: F32 }

pub fn draw(edit pass: RenderPass, view: View, state: Droppers) {
  pipettes = Dropper.all.map(dropper => Pipette {
    x: F32(dropper.x),
    paint: pigments.strength(dropper.paint()),
    pinch: if dropper == state.last { exp(F32(state.seconds_since) * -7) } else { 0 },
  })

  pass.draw_quads(
    gpu.Buffer.of(pipettes),
    :alpha,
    pipette => Quad {
      center: vec2(pipette.x + 1, (top + tip) / 2),
      across: vec2(7, 0),
      down: vec2(0, 16),
    },
    (pixel, pipette) => pipette.color_at(pixel.position_2d() - vec2(pipette.x, 0), view),
  )
}

fn Pipette.bulb(self, at: Vec2) -> Solid {
  rod(at, vec2(0, top + 2.6), vec2(0, collar_y - 2), 2.7 - @pinch, 1.8)
}

fn tube(at: Vec2) -> Solid {
  rod(at, vec2(0, collar_y), vec2(0, tip - 5.5), 1.9, 1.9)
    .fused(rod(at, vec2(0, tip - 5), vec2(0, tip - 0.5), 1.5, 0.5), 0.5)
}

fn collar(at: Vec2) -> Solid {
  rod(at, vec2(-2, collar_y - 0.6), vec2(2, collar_y - 0.6), 1, 1)
}

fn Pipette.distance_to(self, at: Vec2) -> F32 {
  min(min(@bulb(at).distance, tube(at).distance), collar(at).distance)
}

fn Pipette.color_at(self, at: Vec2, view: View) -> Rgba {
  glass = tube(at)
  is_paint = view.coverage(max(glass.distance + 0.3, collar_y + 2.6 + @pinch - at.y))
  contents = rgb(0.55, 0.78, 0.8).mix(pigments.tint(@paint), is_paint)
  color = glossy(contents, glass.tilt, 0.6)
    .mix(glossy(bulb_rubber, @bulb(at).tilt, 0.1), view.coverage(@bulb(at).distance))
    .mix(brass(collar(at).tilt), view.coverage(collar(at).distance))
  shadow = smoothstep(1, -1.2, @distance_to(at - shadow_offset)) * 0.5
  over_shadow(color, view.coverage(@distance_to(at)), shadow)
}
