// The air that a sponge gives up under water. It's only for show, and carries nothing.
import math
import ./body { Body }
import ./room { Point, point, step_seconds }
import ./water { Water }

// A bubble swells where it is for a moment as it pops.
pub const popping_seconds = 0.12

pub data Bubble { at: Point, radius: F64, popped_for: F64 = 0.0 }

pub fn Bubble.new(at: Point, microliters: F64) -> Bubble {
  Bubble { at, radius: (microliters / F64(room.drop_volume) * room.drop_area / math.pi).sqrt() }
}

pub fn rise(edit bubbles: List<Bubble>, water: Water, body: Body) {
  for edit bubble in bubbles { bubble.rise(water, body) }
  bubbles.retain(bubble => bubble.popped_for < popping_seconds)
}

// A bubble goes with the water, and wobbles upward through it. It slips by behind the sponge.
fn Bubble.rise(edit self, water: Water, body: Body) {
  around = water.near(@at - point(0.0, 0.6), 1.1)
  if @popped_for > 0.0 or (around.is_empty() and body.contact(@at - point(0.0, 1.0)) is none) {
    @popped_for += step_seconds
    return
  }

  stream = if around.first() is some(drop) { water.drops[drop].velocity } else { Point.zero() }
  wobble = (@at.y * 0.9 + @radius * 50.0).sin() * 3.0
  @at += (stream * 0.7 + point(wobble, -7.0 - @radius * 14.0)) * step_seconds
}
