// The sheet of watercolor paper that's taped to the wall, with whatever has been stamped on it.
import gpu
import graphics { RenderPass }
import shading {
  Quad, Rgb, Rgba, Vec2, Vec3, Vec4, exp, noise, rgb, saturate, smoothstep, srgb, vec2, white,
}
import ../ledger { Ledger }
import ../mix { Mix }
import ../paper { Paper, columns, rows }
import ./pigments
import ./shapes { View, box, grain, over_shadow, shadow_offset }

const cotton = srgb(0xfdfaf1)
const masking_tape = srgb(0xe9d5a1)

const center = paper.center.to_f32()
const half_size = paper.size.to_f32() / 2

pub fn draw(edit pass: RenderPass, view: View, sheet: Paper, ledger: Ledger) {
  (patches, marks) = (buffer_of(sheet, ledger.patches), buffer_of(sheet, ledger.marks))
  pass.draw_quads(
    gpu.Buffer.of([F32(sheet.age else 0.0)]),
    :alpha,
    _ => Quad { center, across: vec2(half_size.x + 5, 0), down: vec2(0, half_size.y + 5) },
    (pixel, age) => color_at(pixel.position_2d() - center, view, patches, marks, age),
  )
}

// A patch's pigments are followed by its water. A blank sheet needs none of them.
fn buffer_of(sheet: Paper, mixes: [Mix]) -> gpu.Buffer<Vec4> {
  stamped = if sheet.age is none { mixes[..1] } else { mixes }
  gpu.Buffer.of(stamped.map(mix => Vec4.of(pigments.amounts(mix, 500.0), F32(mix.water))))
}

fn color_at(
  at: Vec2,
  view: View,
  patches: gpu.Buffer<Vec4>,
  marks: gpu.Buffer<Vec4>,
  age: F32,
) -> Rgba {
  deckled_edge = box(at, -half_size, half_size, 0.3) + (grain(at * 0.9) - 0.5) * 0.45
  shadow = smoothstep(1.2, -1, box(at - shadow_offset * 0.5, -half_size, half_size, 1)) * 0.55
  tooth = grain(at * 2.2)
  relief = (tooth - grain(at * 2.2 + 0.25)) * 0.16
  color = cotton * (0.95 + relief - at.y * 0.002) * print(at, tooth, patches, marks, age)
  sheet = over_shadow(color, view.coverage(deckled_edge), shadow)

  // A strip of tape lies across each of the top corners.
  along =
    (vec2(at.x.abs(), at.y) - half_size * vec2(1, -1) + vec2(1.2, -1.2)).rotate(vec2(0.75, -0.66))
  tape = view.coverage(
    box(along, vec2(-4.6, -1.4), vec2(4.6, 1.4), 0) + noise(along * vec2(0.1, 4)) * 0.15
  )
  sheet.mix((masking_tape * (0.8 + tooth * 0.15)).opaque(), tape * 0.88)
}

// The share of the light that the print lets back off the paper.
fn print(
  at: Vec2,
  tooth: F32,
  patches: gpu.Buffer<Vec4>,
  marks: gpu.Buffer<Vec4>,
  age: F32,
) -> Rgb {
  feathering = (vec2(noise(at * 2.6), noise(at * 2.6 + 31)) - 0.5) * 0.5
  place = (at + feathering + half_size) / half_size / 2 * vec2(F32(columns), F32(rows))
  soaked = blend(patches, place)

  // Pigment settles in the paper's hollows, and gathers at the edge of each blot as it dries.
  settling = 0.75 + tooth * 0.5 + smoothstep(1.6, 0, (soaked.w - 2.4).abs()) * 0.45
  damp = smoothstep(0.3, 3, soaked.w) * (0.05 + 0.13 * exp(age * -0.12))
  wash = seen(soaked.xyz()) * (settling * smoothstep(0.2, 1.6, soaked.w))

  // Dried paint lies thick on top of the paper, so it needs no water to show, and it's darker than
  // any wash.
  crust = seen(blend(marks, place).xyz())
  shade = 1 / (1 + (crust.x + crust.y + crust.z) * (0.9 + tooth * 0.6))
  pigments.tint(wash + crust) * (white - rgb(1.15, 1, 0.85) * damp) * shade
}

// White paper shows a trace of paint that would be lost in the foam.
fn seen(paint: Vec3) -> Vec3 {
  paint * (2.3 / max(paint.x + paint.y + paint.z, 0.001).pow(0.38))
}

fn blend(patches: gpu.Buffer<Vec4>, place: Vec2) -> Vec4 {
  (column, row) =
    ((place.x - 0.5).to_int_clamped(0, columns - 2), (place.y - 0.5).to_int_clamped(0, rows - 2))
  (across, down) = (saturate(place.x - 0.5 - F32(column)), saturate(place.y - 0.5 - F32(row)))
  first = row * columns + column
  upper = patch_at(patches, first).mix(patch_at(patches, first + 1), across)
  lower = patch_at(patches, first + columns).mix(patch_at(patches, first + columns + 1), across)
  upper.mix(lower, down)
}

fn patch_at(patches: gpu.Buffer<Vec4>, patch: Int) -> Vec4 {
  patches.items().get(patch) else Vec4.zero()
}
