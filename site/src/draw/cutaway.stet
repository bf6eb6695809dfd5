// The sponge, cut open to show its pores. They're worked out where they'd be at rest, on a mesh
// that's bent like the sponge, so they flatten as it does.
import gpu
import graphics { RenderPass }
import shading {
  Rgb, Rgba, Vec2, Vec3, black, floor, noise, rgb, saturate, sin, smoothstep, sqrt, srgb, vec2,
  white,
}
import ../body { Body, half_height, half_width }
import ../foam
import ../lattice { columns, rows }
import ../mix { Mix }
import ../room { point }
import ../sponge { Sponge }
import ./pigments
import ./shapes { View, box, fuse, grain, shadow_offset }

const yellow = srgb(0xffd75e)
const amber = srgb(0xe09a26)
const hollow = srgb(0x7a4510)
const clean = srgb(0xd9f4fa)

const half_size = vec2(half_width, half_height)
const pitch = foam.pitch.to_f32()

// ## The mesh

const mesh_columns = 66
const mesh_rows = 12

data Corner { at: Vec2, rest: Vec2 }

// `margin` is how far the mesh reaches past the sponge's outline.
fn mesh(body: Body, margin: F64) -> gpu.Buffer<Corner> {
  gpu.Buffer.of(List.filled_by((mesh_columns + 1) * (mesh_rows + 1), k => {
    share = point(
      F64(k % (mesh_columns + 1)) / F64(mesh_columns),
      F64(k / (mesh_columns + 1)) / F64(mesh_rows),
    )
    rest = (share * 2.0 - 1.0) * (point(half_width, half_height) + margin)
    Corner { at: body.place(rest).to_f32(), rest: rest.to_f32() }
  }))
}

// Each row of the mesh is one strip of triangles.
inline fn draw_mesh(
  edit pass: RenderPass,
  corners: gpu.Buffer<Corner>,
  offset: Vec2,
  color: pure fn(Vec2) -> Rgba,
) {
  camera = pass.camera
  pass.draw(
    :triangle_strip,
    (mesh_columns + 1) * 2,
    mesh_rows,
    :alpha,
    (k, row) => {
      corner = try corners.items().get((row + k % 2) * (mesh_columns + 1) + k / 2)
      (camera.project(corner.at + offset), corner.rest)
    },
    (_, rest, _) => color(rest),
  )
}

fn outline(rest: Vec2) -> F32 { box(rest, -half_size, half_size, body.corner_radius) }

// The shadow closes in as the sponge is flattened against the wall.
pub fn draw_shadow(edit pass: RenderPass, body: Body, flatness: F32) {
  draw_mesh(
    edit pass,
    mesh(body, 3.0),
    shadow_offset * (1.3 - flatness * 1.2),
    rest => rgb(0, 0.02, 0.04).with_alpha(smoothstep(3, -2.5, outline(rest)) * 0.4),
  )
}

// ## The pores

// `wetness` is the share of a pore's room that's liquid.
data Pore { at: Vec2, radius: F32, wetness: F32, paint: Vec3, stream: Vec2 }

fn pores_of(sponge: Sponge, mixes: [Mix]) -> List<Pore> {
  List.filled_by(mixes.size, k => {
    (pore, chamber) = (sponge.foam.pores[k], sponge.chambers[k])
    Pore {
      at: pore.at.to_f32(),
      radius: F32(pore.radius()),
      wetness: F32(1.0 - chamber.air / chamber.room),
      paint: pigments.strength(mixes[k]),
      stream: chamber.stream.to_f32(),
    }
  })
}

pub fn draw(edit pass: RenderPass, view: View, sponge: Sponge, mixes: [Mix]) {
  pores = gpu.Buffer.of(pores_of(sponge, mixes))
  draw_mesh(edit pass, mesh(sponge.body, 1.0), Vec2.zero(), rest => color_at(rest, view, pores))
}

// What's around a place: the two nearest pores, and the paint that's seen through the foam.
data Surroundings { nearest: Pore, second: Pore, haze: Vec3 }

fn Pore.distance_to(self, at: Vec2) -> F32 { (at - @at).length() - @radius }

fn surroundings(at: Vec2, pores: gpu.Buffer<Pore>) -> Surroundings {
  far = Pore { at: vec2(99, 99), radius: 0, wetness: 0, paint: Vec3.zero(), stream: Vec2.zero() }
  var nearest = far, second = far, haze = Vec3.zero()
  place = (at + half_size) / pitch
  middle_row = place.y.to_int_clamped(1, rows - 2)
  for k in 0..9 {
    row = middle_row + k / 3 - 1
    column = (place.x - F32(row % 2) / 2).to_int_clamped(1, columns - 2) + k % 3 - 1
    pore = pores.items().get(row * columns + column) else far
    haze += pore.paint * (pore.wetness * smoothstep(2.4, 0, (at - pore.at).length()))
    if pore.distance_to(at) < nearest.distance_to(at) {
      (nearest, second) = (pore, nearest)
    } else if pore.distance_to(at) < second.distance_to(at) {
      second = pore
    }
  }

  Surroundings { nearest, second, haze }
}

fn color_at(rest: Vec2, view: View, pores: gpu.Buffer<Pore>) -> Rgba {
  // Nudging each place a little keeps the pores from being perfect circles.
  at = rest + (vec2(noise(rest * 0.9), noise(rest * 0.9 + 17)) - 0.5) * 0.45
  around = surroundings(at, pores)
  (pore, other) = (around.nearest, around.second)

  // Two large pores flatten against each other, and always leave a wall between them.
  wall = (pore.distance_to(at) - other.distance_to(at)) / 2 + 0.13
  hole = -fuse(-pore.distance_to(at), -wall, 0.3)
  inside = contents(pore, at, hole, view)
  color = fibers(rest, at - pore.at, hole, around.haze)
    .mix(liquid(pore.paint.mix(other.paint, 0.5)), throat(pore, other, at, view))
  ragged = outline(rest) - 0.45 + (noise(rest * 1.1) - 0.5) * 0.7
  color.mix(inside, view.coverage(hole)).with_alpha(view.coverage(ragged))
}

fn liquid(paint: Vec3) -> Rgb {
  clean.mix(white, saturate(paint.length() * 2)) * pigments.tint(paint * 2.2)
}

// The foam between the pores, which is pitted with holes too small to count.
fn fibers(rest: Vec2, from_pore: Vec2, hole: F32, haze: Vec3) -> Rgb {
  pits = smoothstep(0.6, 0.78, noise(rest.rotate(vec2(3.3, 2.1))))
  lip = smoothstep(0.25, 0, hole) * from_pore.normalize_or_zero().dot(vec2(0.6, 0.8))
  shade = saturate(
    grain(rest * 0.5) * 0.5
      + pits * 0.55
      + smoothstep(-0.9, 0.5, outline(rest)) * 0.5
      - lip * 0.45
      - 0.1
  )
  yellow.mix(amber, shade) * (1.04 - rest.y * 0.008) * pigments.tint(haze * 0.1)
}

// The opening between two pores swells with whatever is streaming through it.
fn throat(pore: Pore, other: Pore, at: Vec2, view: View) -> F32 {
  along = (other.at - pore.at).normalize_or_zero()
  width = min(sqrt((pore.stream + other.stream).dot(along).abs()) * 0.075, 0.36)
  view.coverage((at - pore.at).cross(along).abs() - width) * saturate(width * 12)
}

// Liquid lies in the bottom of a pore, and clings in a film all around its walls. Within that is a
// dark hollow.
fn contents(pore: Pore, at: Vec2, hole: F32, view: View) -> Rgb {
  offset = (at - pore.at) / pore.radius
  surface = 1.1 - pore.wetness * 2.15 - offset.x * offset.x * 0.3
  recess = smoothstep(-0.55, 0, hole) * saturate(0.55 - offset.dot(vec2(0.35, 0.55)))
  dry = hollow.mix(amber, saturate(0.3 + offset.dot(vec2(0.2, 0.3)))) * (1 - recess * 0.6)

  // Ripples run through it the way that it's flowing.
  speed = pore.stream.length()
  ripples =
    sin(offset.dot(pore.stream) / max(speed, 0.01) * 4 - view.time * 16) * min(speed * 0.04, 0.16)
  gleam = smoothstep(0.26, 0.08, (offset - vec2(0.28, 0.36)).length()) * 0.4
  wet = liquid(pore.paint) * (white - rgb(0.75, 0.55, 0.42) * recess) * (1 + ripples)
    + white * gleam
  damp = saturate(pore.wetness * 5)
  film = view.coverage(-hole - pore.radius * 0.28 * damp) * damp
  dry.mix(wet, max(view.coverage((surface - offset.y) * pore.radius), film))
}
