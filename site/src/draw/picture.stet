// Draws the world, from the wall forward.
import browser
import graphics { Frame }
import shading { Camera2d, Vec2, black, transparent, vec2 }
import ../room
import ../world { World }
import ./backdrop
import ./cutaway
import ./fittings
import ./fizz
import ./glass
import ./glove
import ./liquid
import ./pipettes
import ./shapes { View }
import ./sheet

// The part of the room that fills a canvas of this shape. It always includes the whole basin.
pub fn camera_for(width: F64, height: F64) -> Camera2d {
  scale = max(room.width / max(width, 1.0), room.height / max(height, 1.0))
  size = vec2(F32(width * scale), F32(height * scale))
  Camera2d { top_left: (vec2(room.width, room.height) - size) * vec2(0.5, 0.6), size }
}

pub fn draw(world: World, canvas: HTMLCanvasElement) {
  var frame = Frame.new(canvas)
  camera = camera_for(F64(frame.width), F64(frame.height))
  view = View { camera, pixel: camera.size.y / F32(frame.height), time: F32(world.time) }
  blots = liquid.gather(edit frame, world.water.drops, world.ledger.drops)
  behind = frame.render_to_texture(frame.width, frame.height, transparent, (edit pass) => {
    pass.camera = camera
    pass.fill(pixel => backdrop.color_at(pixel.position_2d(), view))
    sheet.draw(edit pass, view, world.paper, world.ledger)
    cutaway.draw_shadow(edit pass, world.sponge.body, F32(world.hand.flatness()))
  })

  frame.render_to_screen(black, (edit pass) => {
    pass.camera = camera
    pass.fill(pixel => liquid.color_at(pixel.position_2d(), view, blots, behind))
    glass.draw(edit pass, view)
    pipettes.draw(edit pass, view, world.droppers)
    glove.draw(edit pass, view, world.hand, world.sponge.body, blots, F32(world.level))
    fittings.draw_tap(edit pass, view, world.plumbing)
    fizz.draw(edit pass, view, world.sponge.bubbles)
    cutaway.draw(edit pass, view, world.sponge, world.ledger.pores)
    pass.fill_with_alpha(
      :alpha,
      pixel => backdrop.cut_edge_at(pixel.position_2d(), view) else transparent,
    )
    fittings.draw_drain(edit pass, view, world.plumbing, world.ledger.drain, world.water.drops.size)
  })
}
