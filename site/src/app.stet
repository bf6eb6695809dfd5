// The page: it passes input to the world, steps it 60 times a second, and draws it on each frame.
import browser
import gpu
import graphics
import ./draw/picture
import ./hand { Pointer }
import ./room { point, step_seconds }
import ./world { World }

var screen: HTMLCanvasElement? = none
var has_gpu: Bool? = none
var pointer: Pointer? = none

// A tap on a trackpad can be over before the next step, so the press is kept until one has seen it.
var unseen_press: Pointer? = none

fn follow(event: PointerEvent, is_pressed: Bool) {
  camera = picture.camera_for(event.width, event.height)
  share = point(event.x / max(event.width, 1.0), event.y / max(event.height, 1.0))
  @pointer = Pointer { at: camera.top_left.to_f64() + share * camera.size.to_f64(), is_pressed }
}

// A browser may take its GPU away, as after a long sleep, and then have none for a while.
task find_gpu {
  loop {
    @has_gpu = await gpu.start()
    if @has_gpu == true {
      await gpu.lost()
      @has_gpu = none
    }

    await sleep(2s)
  }
}

task play {
  run while @has_gpu == true and @screen is some(canvas)

  var world = World(1)
  var last_frame = await Window.next_frame(), unspent = step_seconds / 4.0
  loop {
    now = await Window.next_frame()

    // Steps are all the same length. A hidden tab gets no frames, so the gap is limited.
    unspent = min(unspent + (now - last_frame) / 1000.0, 4.25 * step_seconds)
    last_frame = now
    while unspent >= step_seconds {
      world.step(@unseen_press.take() else @pointer)
      unspent -= step_seconds
    }

    graphics.resize_to_display(canvas)
    picture.draw(world, canvas)
  }
}

view Page() {
  <main>
    <canvas
      role="img"
      aria-label="A basin of water"
      on.mount={@screen = element}
      on.pointerdown={
        follow(event, true)
        @unseen_press = @pointer
      }
      on.pointermove={follow(event, @pointer?.is_pressed == true)}
      on.pointerup={if event.touch { @pointer = none } else { follow(event, false) }}
      on.pointercancel={@pointer = none}
      on.pointerleave={@pointer = none}
    ></canvas>
    if @has_gpu == false { <p>"This page needs WebGPU."</p> }
  </main>
}
