// What passes between the page and the game: the pointer and orders go in, and reports come out.
import browser
import gpu
import graphics
import ./draw/picture
import ./game { Game, Order, Report }
import ./hand { Pointer }
import ./pace { Pace }
import ./room { point }
import ./world { Target, World }

// A GPU `is_missing` only once the browser has said that it has none, and not while the page is
// still asking for one, or is about to ask again.
pub table GpuState | is_missing: Bool | was_found: Bool {
  starting         | false            | false
  never_found      | true             | false
  ready            | false            | true
  just_lost        | false            | true
  still_lost       | true             | true
}

pub var gpu_state = GpuState.starting
pub var report: Report? = none
pub var hovered = Target.nothing

var pointer: Pointer? = none

type Input = order(Order) | pointer(Pointer?)

// A press or a release can be over before the next step, so each is kept until a step has seen it.
// Orders wait in the same line, since what one does depends on the presses before it.
var unseen: Deque<Input> = Deque()

// A second finger is ignored while this one is down.
var pressing_id: Int? = none

pub fn give(order: Order) { @unseen.push_back(:order(order)) }

pub fn press(event: PointerEvent) {
  if event.button != 0 or @pressing_id is not none { return }
  @pressing_id = event.id
  move(event)
  @unseen.push_back(:pointer(@pointer))
}

pub fn move(event: PointerEvent) {
  if is_other_finger(event) { return }
  camera = picture.camera_for(event.width, event.height)
  share = point(event.x / max(event.width, 1.0), event.y / max(event.height, 1.0))
  at = camera.top_left.to_f64() + share * camera.size.to_f64()
  @pointer = Pointer { at, is_pressed: @pressing_id is not none }
}

pub fn release(event: PointerEvent) {
  if is_other_finger(event) { return }
  @pressing_id = none
  move(event)
  @unseen.push_back(:pointer(@pointer))
}

pub fn leave(event: PointerEvent) {
  if is_other_finger(event) { return }
  if @pressing_id is not none { @unseen.push_back(:pointer(none)) }
  (@pointer, @pressing_id) = (none, none)
}

fn is_other_finger(event: PointerEvent) -> Bool { @pressing_id is some(id) and id != event.id }

// A browser may take its GPU away, as after a long sleep, and then have none for a while.
task find_gpu {
  loop {
    if await gpu.start() {
      @gpu_state = :ready
      await gpu.lost()
      @gpu_state = :just_lost
    } else {
      @gpu_state = if @gpu_state.was_found { :still_lost } else { :never_found }
    }

    await sleep(2s)
  }
}

pub fn play(canvas: HTMLCanvasElement) {
  var game = Game(1)
  var pace = Pace(await Window.next_frame(), game.tries)
  loop {
    now = await Window.next_frame()
    if @gpu_state == :ready {
      run_frame(edit game, edit pace, now)
      show(game.world, canvas)
    } else {
      pause_frame(edit game, edit pace, now)
    }

    if pace.spend_report() { @report = game.report() }
  }
}

fn run_frame(edit game: Game, edit pace: Pace, now: F64) {
  pace.run_until(now)
  prepare_to_step(edit game, edit pace)
  while pace.spend_step() { take_step(edit game) }
}

// The game keeps nothing on the GPU, so without one it only pauses. A press still gets its step.
// Otherwise the orders behind it would wait for the GPU, and then one could ask a question and the
// next answer it, unseen.
fn pause_frame(edit game: Game, edit pace: Pace, now: F64) {
  pace.pause_until(now)
  prepare_to_step(edit game, edit pace)
  while not @unseen.is_empty() { take_step(edit game) }
}

// The time that the world skips still counts against a question, before an order can answer it. An
// order may begin a try, so the pace hears of that last.
fn prepare_to_step(edit game: Game, edit pace: Pace) {
  game.wait(pace.skipped)
  pass_on_orders(edit game)
  pace.follow_tries(game.tries)
}

fn take_step(edit game: Game) {
  game.step(if @unseen.pop_front() is some(:pointer(kept)) { kept } else { @pointer })
  pass_on_orders(edit game)
}

// It stops at the first press or release, which needs a step.
fn pass_on_orders(edit game: Game) {
  while @unseen.first() is some(:order(order)) {
    game.obey(order)
    _ = @unseen.pop_front()
  }
}

fn show(world: World, canvas: HTMLCanvasElement) {
  graphics.resize_to_display(canvas, most_pixels: 2_500_000)
  picture.draw(world, canvas)
  @hovered = if @pointer is some(seen) { world.target_at(seen.at) } else { :nothing }
}
