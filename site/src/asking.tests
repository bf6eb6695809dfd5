// New sponge, Try again and Watch ask first. These try that on the page, and game.tests has the
// finer points of when they ask.
import test_tabs { BrowserTab, css, role, wait }
import ./fixtures { opening_figures }
import ./page_helpers {
  are_apart, click_at, figures, grains_in_basin, has_first_sponge, helped_notice, is_watching,
  open_room, questions, scale, score, sponge_question, squeeze_once, usual_window, watch_question,
  work_question,
}

with test_tabs

// ## Asking and answering

test "the buttons ask too, and stay where they are for the second press" {
  set_time_limit(5m)
  (button, question) =
    each(("New sponge", sponge_question), ("Try again", work_question), ("Watch", watch_question))
  tab = open_room()
  squeeze_once(tab)
  place = tab.bounding_box(button)
  tab.click(button)
  wait(200ms)
  expect questions(tab) == [question] and has_first_sponge(tab) and not is_watching(tab)
  expect tab.bounding_box(button) == place

  tab.click(button)
  wait(200ms)
  expect match button {
    "Watch" => is_watching(tab)
    "Try again" => figures(tab) == opening_figures
    else => not has_first_sponge(tab)
  }
}

test "a double click is two presses, so it asks and answers at once" {
  set_time_limit(5m)
  (button, sponge) = each(("New sponge", (181_319, 10_941_055)), ("Try again", opening_figures[0]))
  tab = open_room()
  wait(100ms)
  tab.press("3")
  wait(3s)
  tab.double_click(button)
  wait(200ms)
  expect figures(tab)[0] == sponge and questions(tab).is_empty()
}

test "Watch asks first, and starts if it's pressed again in two seconds but not in five" {
  set_time_limit(5m)
  (pause, is_in_time) = each((2s, true), (5s, false))
  tab = open_room()
  squeeze_once(tab)
  tab.press("w")
  wait(200ms)
  expect questions(tab) == [watch_question] and not is_watching(tab)
  expect not tab.is_visible(helped_notice)

  wait(pause - 200ms)
  expect questions(tab).is_empty() == not is_in_time
  tab.press("w")
  wait(200ms)
  expect is_watching(tab) == is_in_time and questions(tab).is_empty() == is_in_time
}

test "one N gives a new sponge on a fresh page, and during the demonstration" {
  set_time_limit(5m)
  idle = each(200ms, 11s)
  tab = open_room()
  wait(idle)
  expect has_first_sponge(tab) and is_watching(tab) == (idle == 11s)
  tab.press("n")
  wait(200ms)
  expect not has_first_sponge(tab) and questions(tab).is_empty()
}

test "a press on the tap puts the sponge at stake, even for an N in the same frame" {
  set_time_limit(5m)
  tab = open_room()
  wait(100ms)
  click_at(tab, 103.0, 23.0)
  tab.press("n")
  wait(200ms)
  expect has_first_sponge(tab) and questions(tab) == [sponge_question]
}

// ## A key that's held down

test "holding N down doesn't answer, and W then asks a question of its own" {
  set_time_limit(5m)
  tab = open_room()
  squeeze_once(tab)
  tab.key_down("n")
  for _ in 0..20 {
    wait(100ms)
    tab.key_repeat("n")
  }

  expect questions(tab) == [sponge_question] and has_first_sponge(tab)
  tab.key_up("n")
  tab.press("w")
  wait(200ms)
  expect questions(tab) == [watch_question] and has_first_sponge(tab) and not is_watching(tab)
}

test "holding T down only asks about a sponge that's at stake, and pressing it again answers" {
  set_time_limit(5m)
  tab = open_room()
  squeeze_once(tab)
  tab.key_down("t")
  for _ in 0..5 {
    wait(100ms)
    tab.key_repeat("t")
  }

  tab.key_up("t")
  wait(200ms)
  expect questions(tab) == [work_question] and grains_in_basin(tab) > 0

  tab.press("t")
  wait(200ms)
  expect questions(tab).is_empty() and figures(tab) == opening_figures
}

test "holding Enter down on a button doesn't answer, and pressing it again does" {
  set_time_limit(5m)
  tab = open_room()
  squeeze_once(tab)
  tab.focus("New sponge")
  tab.key_down("enter")
  for _ in 0..5 {
    wait(100ms)
    tab.key_repeat("enter")
  }

  tab.key_up("enter")
  wait(200ms)
  expect has_first_sponge(tab) and questions(tab) == [sponge_question]

  tab.press("enter")
  wait(200ms)
  expect not has_first_sponge(tab)
}

// ## Withdrawing the question

test "an order between two presses of N keeps the sponge, and one more press replaces it" {
  set_time_limit(5m)
  tab = open_room()
  wait(100ms)
  for key in ["r", "n", "3", "n"] {
    tab.press(key)
    wait(400ms)
  }

  wait(400ms)
  expect has_first_sponge(tab) and score(tab).refills == 1
  expect questions(tab) == [sponge_question] and figures(tab)[0].0 < 160_000

  tab.press("n")
  wait(200ms)
  expect not has_first_sponge(tab) and score(tab).refills == 0
  expect questions(tab).is_empty()
}

test "a press in the room withdraws the question, even in the same frame as the next N" {
  set_time_limit(5m)
  tab = open_room()
  squeeze_once(tab)
  tab.press("n")
  wait(200ms)
  click_at(tab, 20.0, 20.0)
  tab.press("n")
  wait(200ms)
  expect has_first_sponge(tab) and questions(tab) == [sponge_question]
}

type Stall = slow_machine | hidden_tab | lost_gpu

test "the four seconds are the player's own, however the world is held up" {
  set_time_limit(5m)
  stall = each(Stall.all)
  tab = open_room()
  squeeze_once(tab)
  tab.press("n")
  wait(200ms)
  match stall {
    :slow_machine => tab.set_frame_rate(10)
    :hidden_tab => tab.hide()
    :lost_gpu => tab.lose_gpu(missing_for: 4s)
  }

  wait(4100ms)
  if stall == :hidden_tab { tab.show() }
  tab.press("n")
  wait(3s)
  expect has_first_sponge(tab) and questions(tab) == [sponge_question]
}

// ## Seeing the question

const windows = [(1280, 720), (390, 800), (667, 300), (320, 480)]

// Pointing at a place fails if something else is in front of it, unless that's a tooltip.
fn expect_in_sight(tab: BrowserTab, question: Str, window: (Int, Int)) {
  expect questions(tab) == [question] and not tab.overflows_horizontally(css(".question"))
  box = tab.bounding_box(css(".question"))
  expect 0.0 <= box.x and box.x + box.width <= F64(window.0)
  expect 0.0 <= box.y and box.y + box.height <= F64(window.1)
  expect tab.count(role(:tooltip)) == 0 or are_apart(tab.bounding_box(role(:tooltip)), box)
  for x in [4.0, box.width / 2.0, box.width - 4.0] {
    for y in [4.0, box.height / 2.0, box.height - 4.0] { tab.point_at(css(".question"), x, y) }
  }
}

// This puts the sponge at stake, and opens the list of keys so that the panel is long enough to
// scroll. The frames are few, to be quick.
fn prepare_to_ask(tab: BrowserTab, window: (Int, Int)) {
  tab.set_frame_rate(10)
  wait(200ms)
  click_at(tab, 60.0, 70.0)
  tab.click(css("summary"))
  tab.resize(window.0, window.1)
  tab.scroll_by(css("aside"), 0.0, -5000.0)
  wait(200ms)
}

test "each question is in sight from the bottom of the list of keys, and can be answered there" {
  set_time_limit(5m)
  window = each((1280, 720), (390, 800))
  tab = open_room()
  squeeze_once(tab)
  tab.resize(window.0, window.1)
  tab.click(css("summary"))
  tab.scroll_by(css("aside"), 0.0, 5000.0)
  wait(100ms)
  expect tab.bounding_box("Try again").y < tab.bounding_box(css("aside")).y - 100.0

  for (key, question) in [("n", sponge_question), ("w", watch_question), ("t", work_question)] {
    tab.press(key)
    wait(200ms)
    expect_in_sight(tab, question, window)
  }

  tab.press("t")
  wait(200ms)
  expect questions(tab).is_empty() and figures(tab) == opening_figures
}

test "in any window, however it's scrolled, a key's question is in sight" {
  set_time_limit(10m)
  window = each(windows)
  tab = open_room()
  prepare_to_ask(tab, window)
  for distance in [0.0, 40.0, 80.0, 160.0, 160.0, 5000.0] {
    tab.scroll_by(css("aside"), 0.0, distance)
    for (key, question) in [("n", sponge_question), ("t", work_question)] {
      tab.press(key)
      wait(300ms)
      expect_in_sight(tab, question, window)
    }
  }
}

test "wherever a button has been scrolled to, its question is in sight and leaves it uncovered" {
  set_time_limit(10m)
  window = each(windows)
  tab = open_room()
  prepare_to_ask(tab, window)
  panel = tab.bounding_box(css("aside"))
  for share in [0.0, 0.5, 1.0] {
    for (button, question) in [("Try again", work_question), ("Watch", watch_question)] {
      was = tab.bounding_box(button)
      wanted = panel.y + 1.0 + (panel.height - was.height - 2.0) * share
      tab.scroll_by(css("aside"), 0.0, was.y - wanted)
      tab.hover(button)
      place = tab.bounding_box(button)
      tab.click(button)

      // That's long enough for its tooltip.
      wait(600ms)
      expect tab.bounding_box(button) == place
      expect are_apart(tab.bounding_box(css(".question")), place)
      expect_in_sight(tab, question, window)
    }
  }
}

test "a tooltip never covers a question, and is back once that has gone" {
  set_time_limit(5m)
  tab = open_room()
  prepare_to_ask(tab, (1280, 720))
  tab.press("t")
  wait(300ms)
  tab.hover("Try again")
  wait(600ms)
  expect_in_sight(tab, work_question, (1280, 720))

  wait(4s)
  tab.hover("Stamp")
  wait(600ms)
  expect tab.count(role(:tooltip)) == 1
}

// ## With no GPU

test "a question shows while the GPU is lost, and goes in time with nothing lost" {
  set_time_limit(5m)
  tab = open_room()
  squeeze_once(tab)
  tab.lose_gpu(missing_for: 6s)
  wait(100ms)
  tab.press("t")
  wait(200ms)
  expect_in_sight(tab, work_question, usual_window)

  wait(5s)
  expect questions(tab).is_empty()
  wait(4s)
  expect has_first_sponge(tab) and grains_in_basin(tab) > 0
}

type Gpu = lost | never_found
type Touch = nothing | click | press | canceled

test "with no GPU, whatever the pointer did first, an order asks at once and can be answered" {
  set_time_limit(10m)
  (gpu, touch) = (each(Gpu.all), each(Touch.all))
  tab = open_room(has_gpu: gpu == :lost)
  if gpu == :lost {
    wait(100ms)
    tab.lose_gpu(missing_for: 1m)
  }

  wait(100ms)
  tab.press("r")
  if touch != :nothing { tab.finger_down(css("canvas"), 20.0 * scale, 60.0 * scale) }
  if touch == :click { tab.finger_up() }
  if touch == :canceled { tab.cancel_touch() }
  for (key, question) in [("n", sponge_question), ("t", work_question)] {
    tab.press(key)
    wait(200ms)
    expect_in_sight(tab, question, usual_window)
  }

  // Once the try has begun again, nothing is at stake.
  for _ in 0..2 {
    tab.press("t")
    wait(200ms)
    expect questions(tab).is_empty()
  }
}
