// Bubbles, which show as a dark rim and a bright spot.
import gpu
import graphics { RenderPass }
import shading { Quad, Rgba, Vec2, rgb, smoothstep, vec2, white }
import ../bubbles { Bubble, popping_seconds }
import ./shapes { View }

data Ring { at: Vec2, radius: F32, alpha: F32 }

pub fn draw(edit pass: RenderPass, view: View, rising: [Bubble]) {
  rings = rising.map(bubble => {
    burst = bubble.popped_for / popping_seconds
    Ring {
      at: bubble.at.to_f32(),
      radius: F32(bubble.radius * (1.25 + burst * 0.7)),
      alpha: F32(1.0 - burst),
    }
  })

  pass.draw_quads(
    gpu.Buffer.of(rings),
    :alpha,
    ring => Quad.square(ring.at, ring.radius + view.pixel),
    (pixel, ring) => ring.color_at(pixel.position_2d(), view),
  )
}

fn Ring.color_at(self, at: Vec2, view: View) -> Rgba {
  offset = (at - @at) / @radius
  rim = smoothstep(0.6, 1, offset.length())
  spot = smoothstep(0.4, 0.15, (offset + vec2(0.3, 0.35)).length())
  alpha = max(0.5 + rim * 0.35, spot) * view.coverage((offset.length() - 1) * @radius)
  white.mix(rgb(0.12, 0.36, 0.5), rim * (1 - spot)).with_alpha(alpha * @alpha)
}
