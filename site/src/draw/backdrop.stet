// What never moves: the tiled wall, the bench, and the basin with its front cut away.
import shading {
  Rgb, Rgba, Vec2, floor, fract, noise, rgb, saturate, sin, smoothstep, srgb, vec2, white,
}
import ../room
import ./shapes { View, box, glossy, grain, over_shadow, shadow_offset, tilt_of }

const deep_glaze = srgb(0x0c4a52)
const pale_glaze = srgb(0x1f7d7c)
const grout = srgb(0x0a3238)
const enamel = srgb(0xfbf8f0)
const cobalt = srgb(0x1c3f8f)
const oak = srgb(0xb9834f)

const tile_size = vec2(15, 7.5)
const wall_thickness: F32 = 2.2

// The bench that the basin stands on begins here.
pub const bench: F32 = room.floor + wall_thickness

pub fn color_at(at: Vec2, view: View) -> Rgb {
  shadow = smoothstep(3.5, -1.5, outside_of_basin(at - shadow_offset))
  wall = tiles(at) * (sunlight(at, view.time) * (1 - shadow * 0.55))
  wall
    .mix(back_of_basin(at, view.time), view.coverage(outside_of_basin(at)))
    .mix(wood(at), view.coverage(bench - at.y))
}

// Sun comes through a window with leaves outside it, and falls across the wall in slanting bars.
fn sunlight(at: Vec2, time: F32) -> F32 {
  slant = at.x - at.y * 0.62
  panes =
    smoothstep(-14, -6, slant) * smoothstep(78, 62, slant) * smoothstep(1, 5, (slant - 30).abs())
  sway = vec2(sin(time * 0.5 + at.y * 0.05), sin(time * 0.37)) * 0.12
  leaves = smoothstep(0.3, 0.62, noise(at * 0.09 + sway) * 0.6 + noise(at * 0.21 - sway * 2) * 0.4)
  0.72 + panes * (0.3 + leaves * 0.6)
}

fn tile(at: Vec2) -> F32 { box(at, vec2(0.18, 0.18), tile_size - 0.18, 0.6) }

// Each tile has its own shade, and an uneven glaze that catches the light.
fn tiles(at: Vec2) -> Rgb {
  row = floor(at.y / tile_size.y)
  place = at / tile_size + vec2(row * 0.5, 0)
  own = place.map(floor) * 7.3
  inside = place.map(fract) * tile_size
  glaze = deep_glaze.mix(pale_glaze, noise(own) * 0.55 + grain(at * 0.16 + own) * 0.45)
  tilt = tilt_of(tile, inside, 0.7)
  grout.mix(glaze * (1 - (tilt.x + tilt.y) * 0.45), smoothstep(0.1, -0.1, tile(inside)))
}

fn wood(at: Vec2) -> Rgb {
  streaks = grain(vec2(at.x * 0.025, at.y * 0.9 + noise(at * 0.04) * 3))
  lip = smoothstep(0.7, 0, at.y - bench) * 0.35
  oak * rgb(1, 0.9 + streaks * 0.2, 0.8 + streaks * 0.3) * (0.42 + streaks * 0.4 + lip)
    * (0.5 + smoothstep(bench + 30, bench, at.y) * 0.5)
}

fn inside_of_basin(at: Vec2) -> F32 {
  box(at, vec2(room.left, 0), vec2(room.right, room.floor), 1.2)
}

fn outside_of_basin(at: Vec2) -> F32 { max(inside_of_basin(at) - wall_thickness, room.rim - at.y) }

fn back_of_basin(at: Vec2, time: F32) -> Rgb {
  corners =
    smoothstep(-9, 0, inside_of_basin(at)) * 0.13 + smoothstep(12, 0, at.x - room.left) * 0.12
  under_rim = smoothstep(5, 1, at.y - room.rim) * 0.14
  lit = enamel * (0.82 + sunlight(at, time) * 0.1)
    * (white - rgb(1.25, 1.05, 0.85) * (corners + under_rim))
  lit.mix(
    glossy(cobalt, vec2(0, saturate((at.y - room.rim) / 1.3) * 1.8 - 0.9), 0.3),
    smoothstep(1.4, 1.2, at.y - room.rim),
  )
}

fn cut_edge(at: Vec2) -> F32 {
  wall = max((inside_of_basin(at) - wall_thickness / 2).abs() - wall_thickness / 2, room.rim - at.y)
  min(wall, rolled_rim(at))
}

fn rolled_rim(at: Vec2) -> F32 {
  half_width = (room.right - room.left + wall_thickness) / 2
  vec2((at.x - room.width / 2).abs() - half_width - 0.6, at.y - room.rim - 0.5).length() - 1.8
}

// The basin's sides and floor, which are drawn in front of the water.
pub fn cut_edge_at(at: Vec2, view: View) -> Rgba? {
  if cut_edge(at) > view.pixel { return none }
  color = enamel.mix(cobalt, view.coverage(rolled_rim(at)))
  glossy(color, tilt_of(cut_edge, at, 1.2) * 0.85, 0.3).with_alpha(view.coverage(cut_edge(at)))
}
