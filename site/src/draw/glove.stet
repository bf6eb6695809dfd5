// The hand, in a rubber glove. It reaches down behind the sponge, with two fingers on top of it and
// the thumb hooked underneath.
import gpu
import graphics { RenderPass, Texture }
import shading { Quad, Rgb, Rgba, Vec2, noise, rgb, saturate, sin, smoothstep, srgb, vec2 }
import ../body { Body, finger_radius, finger_spread, half_height }
import ../hand { Hand }
import ../room { Point, point }
import ./liquid
import ./shapes { Solid, View, glossy, over_shadow, rod, shadow_offset }

const rubber = srgb(0xff7a59)
const navy = srgb(0x1d2f5c)

// How far up the arm from the wrist the glove ends.
const cuff: F32 = 13

// The centers of the two fingertips, and the two ends of the thumb's pad. `turn` goes from 1.0 when
// the arm comes from the right to -1.0 when it comes from the left.
data Pose {
  first: Vec2,
  second: Vec2,
  thumb_left: Vec2,
  thumb_right: Vec2,
  palm: Vec2,
  turn: F32,
  alpha: F32,
}

fn Pose.new(hand: Hand, body: Body) -> Pose {
  gap = finger_radius - 0.5 + hand.openness * 2.0
  middle = body.carry(point(hand.along, 0.0))

  // The arm leans away from the basin's right side, so that it doesn't pass through it.
  turn = ((97.0 - middle.x) / 12.0).clamp(-0.8, 1.0)
  lift = point(turn * 0.4, -1.0) * ((1.0 - hand.presence) * 14.0)
  (left, right) = (hand.along - finger_spread, hand.along + finger_spread)
  (up, down) = (lift - point(0.0, gap), lift + point(0.0, gap - 0.3))
  first = body.place(point(left, -half_height)) + up
  Pose {
    first: first.to_f32(),
    second: (body.place(point(right, -half_height)) + up).to_f32(),
    thumb_left: above_floor(body.place(point(left, half_height)) + down),
    thumb_right: above_floor(body.place(point(right, half_height)) + down),
    palm: point(middle.x + lift.x + turn * 17.0, (first.y + middle.y + lift.y) / 2.0 - 22.0)
      .to_f32(),
    turn: F32(turn),
    alpha: F32(hand.presence),
  }
}

// When there's no room for the thumb under the sponge, it tucks in behind.
fn above_floor(at: Point) -> Vec2 { point(at.x, min(at.y, room.floor - 4.6)).to_f32() }

// An offset from the palm, which swings from side to side as the hand turns.
fn Pose.near_palm(self, x: F32, y: F32) -> Vec2 { @palm + vec2(x * @turn, y) }

fn Pose.wrist(self) -> Vec2 { @near_palm(7, -13) }

fn Pose.up_the_arm(self) -> Vec2 { vec2(0.5 * @turn, -1).normalize_or_zero() }

// A finger arches from its knuckle over to its tip.
fn Pose.finger(self, at: Vec2, tip: Vec2, knuckle: Vec2, radius: F32) -> Solid {
  near_joint = vec2(tip.x * 0.55 + knuckle.x * 0.45, tip.y * 0.2 + knuckle.y * 0.8)
  far_joint = vec2(tip.x * 0.92 + knuckle.x * 0.08, tip.y * 0.62 + knuckle.y * 0.38)
  rod(at, tip, far_joint, radius, radius * 0.93)
    .fused(rod(at, far_joint, near_joint, radius * 0.93, radius * 0.97), 0.5)
    .fused(rod(at, near_joint, knuckle, radius * 0.97, radius * 1.05), 0.5)
}

fn Pose.thumb(self, at: Vec2) -> Solid {
  heel = @thumb_left.mix(@thumb_right, 0.5 + @turn * 0.5)
  joint = heel + vec2(@turn * 8, -9)
  rod(at, @thumb_left, @thumb_right, 4.6, 4.6)
    .fused(rod(at, heel, joint, 4.6, 4.8), 0.6)
    .fused(rod(at, joint, @near_palm(3, 4), 4.8, 7.2), 0.6)
}

fn Pose.solid(self, at: Vec2) -> Solid {
  forearm = rod(at, @wrist(), @wrist() + @up_the_arm() * 110, 7.6, 13)
  arm = rod(at, @palm, @wrist(), 9.6, 7.6).fused(forearm, 1).fused(@thumb(at), 3)

  // Head on, the knuckles are side by side. As the hand turns, they come to be one above the other.
  row = vec2(7.2 - 4.2 * @turn.abs(), 5.2 * @turn)
  knuckles = @near_palm(-4, -1)
  first = @finger(at, @first, knuckles - row * 0.7, finger_radius - 0.3)
  second = @finger(at, @second, knuckles + row * 0.5, finger_radius - 0.3)
  joining = smoothstep(17, 6, (at - @palm).length()) * 5 + 0.01
  arm.fused(first.fused(second, joining * 0.6), joining)
}

// The glove ends in a rolled cuff, and above that is a striped sleeve.
fn Pose.cloth(self, at: Vec2, tilt: Vec2, view: View) -> Rgb {
  way_up = (at - @wrist()).dot(@up_the_arm()) - tilt.length_squared() * 1.6
  stripes = rgb(0.9, 0.87, 0.8).mix(navy, smoothstep(0.1, 0.4, sin(way_up * 1.7)))
  sleeve = glossy(stripes * smoothstep(cuff - 3, cuff + 3, way_up), tilt * 0.85, 0)
  roll = saturate((way_up - cuff + 3) / 3)
  bulge = if roll > 0 { roll * 1.5 - 0.75 } else { 0 }
  creases = (noise(vec2(way_up * 0.6, at.x * 0.08)) - 0.5) * smoothstep(8, 1, way_up.abs()) * 0.4
  glossy(rubber, tilt * 0.92 + @up_the_arm() * (bulge + creases), 0.22)
    .mix(sleeve, view.coverage(cuff - way_up))
}

fn Pose.color_at(self, at: Vec2, view: View, blots: Texture, level: F32) -> Rgba? {
  solid = @solid(at)
  if solid.distance > 6 { return none }
  shadow = smoothstep(3.5, -3, @solid(at - shadow_offset * 1.3).distance) * 0.25
  color = liquid.veiled(@cloth(at, solid.tilt, view), at, view, blots, level)
  lit = over_shadow(color, view.coverage(solid.distance), shadow)
  lit.rgb().with_alpha(lit.a * @alpha)
}

// `level` is the water's surface.
pub fn draw(edit pass: RenderPass, view: View, hand: Hand, body: Body, blots: Texture, level: F32) {
  if hand.presence < 0.01 { return }
  pass.draw_quads(
    gpu.Buffer.of([Pose(hand, body)]),
    :alpha,
    pose => Quad { center: pose.near_palm(15, -35), across: vec2(65, 0), down: vec2(0, 95) },
    (pixel, pose) => pose.color_at(pixel.position_2d(), view, blots, level),
  )
}
