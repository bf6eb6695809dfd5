// The panes of clear glass that stand on the basin's sides, and keep a splash from spilling.
import gpu
import graphics { RenderPass }
import shading { Quad, Rgba, Vec2, rgb, sin, smoothstep, vec2, white }
import ../room
import ./shapes { View }

const half_thickness: F32 = 0.8

// The water is stopped at any height, so they go up out of sight.
pub fn draw(edit pass: RenderPass, view: View) {
  top = view.camera.top_left.y
  pass.draw_quads(
    gpu.Buffer.of([room.left - half_thickness, room.right + half_thickness]),
    :alpha,
    middle => Quad {
      center: vec2(middle, (top + room.rim) / 2),
      across: vec2(half_thickness + view.pixel, 0),
      down: vec2(0, (room.rim - top) / 2),
    },
    (pixel, middle) => color_at(pixel.position_2d() - vec2(middle, 0), view),
  )
}

// It's seen edge on, so it shows by its two bright faces and the glints between them.
fn color_at(at: Vec2, view: View) -> Rgba {
  faces = smoothstep(half_thickness - 0.45, half_thickness - 0.1, at.x.abs())
  glints = smoothstep(0.8, 1, sin((at.y + at.x * 2) * 0.45))
  rgb(0.5, 0.85, 0.85)
    .mix(white, glints)
    .with_alpha(view.coverage(at.x.abs() - half_thickness) * (0.18 + faces * 0.4 + glints * 0.2))
}
