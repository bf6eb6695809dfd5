// These play on the page, and read its panel. asking.tests has its questions, and
// draw/picture.tests has its picture.
import test_tabs { BrowserTab, becomes_true, css, wait }
import ./fixtures { key_places, opening_figures }
import ./page_helpers {
  Score, click_at, color_in_room, comes_before, count_colors, do_rounds, drag, draw_frames, figures,
  grains_in_basin, helped_notice, is_balanced, is_brass, is_dark, is_glove, is_warm, is_watching,
  is_white, no_verdict, notices, open_room, point_at, press_and_drag, scale, score, sponge_question,
  status, unrinsed_verdict,
}
import ./paper
import ./room { Point, point }
import ./world { World }

with test_tabs

const papers_middle = point(34.0, 21.5)

// ## The panel

test "the panel's figures are the ledger's, and each number key squeezes its own part" {
  set_time_limit(10m)
  tab = open_room()
  wait(300ms)
  tally = World(1).ledger.tally()
  mixes = [tally.sponge, tally.basin, tally.drain, tally.paper, tally.supplied]
  expect figures(tab) == mixes.map(mix => (Int(mix.water), mix.rose + mix.indigo + mix.teal))

  for k, along in key_places {
    tab.press("{k + 1}")
    wait(1200ms)
    draw_frames(tab)

    // The thumb is wide enough to cover both of these only if it's under that part.
    x = 60.0 + along
    expect is_glove(color_in_room(tab, x - 6.0, 76.0))
      and is_glove(color_in_room(tab, x + 6.0, 76.0))
    wait(1s)
  }
}

test "the panel counts everything as it's squeezed, drained, refilled and stamped" {
  set_time_limit(5m)
  tab = open_room()
  wait(300ms)
  start = figures(tab)
  expect tab.texts(css("tbody td:first-child")) == ["Sponge", "Basin", "Drain", "Paper", "Supplied"]
  expect start[0].1 == start[4].1 > 0 and start[1].0 > start[0].0 and is_balanced(start)
  expect score(tab) == Score {}

  tab.press("3")
  wait(2500ms)
  expect grains_in_basin(tab) > start[0].1 / 20 and figures(tab)[2] == (0, 0)

  tab.click("Refill")
  wait(300ms)
  expect tab.is_disabled("Refill") and score(tab) == Score { refills: 1 }

  // The plug is out while the basin empties, and back in while it fills.
  expect tab.is_disabled("Plug")
  expect becomes_true(8s, () => tab.is_visible("Unplug")) and tab.is_disabled("Unplug")
  expect becomes_true(12s, () => not tab.is_disabled("Refill"))
  refilled = figures(tab)
  expect refilled[2].1 > start[0].1 / 20 and refilled[3] == (0, 0) and is_balanced(refilled)

  bar = tab.bounding_box(css(".shares")).width
  drain_share = tab.bounding_box(css(".shares span:nth-child(3)")).width / bar
  expect drain_share.is_near(F64(refilled[2].1) / F64(refilled[4].1), 0.01)

  tab.click("Stamp")
  wait(5s)
  expect figures(tab)[3].1 > 0 and is_balanced(figures(tab)) and figures(tab)[4].1 == start[4].1
  percent = refilled[0].1 * 100 / start[0].1
  said = status(tab)
  expect said.starts_with("Not clean yet. {percent}.")
  expect said.ends_with(
    "% of the paint was left after 1 refill. Dried paint alone is 15.7%, so knead where the print is darkest."
  )

  tab.click("New sponge")
  tab.click("New sponge")
  wait(300ms)
  expect status(tab).contains("Nothing is stamped yet.") and figures(tab)[2] == (0, 0)
}

test "the panel counts the stamps that land, and says when further ones set no record" {
  set_time_limit(5m)
  tab = open_room()
  wait(300ms)
  expect tab.texts(css(".score dt")) == ["Refills", "Stamps", "Your best"]

  tab.press("p")
  for stamps in 1..=3 {
    expect notices(tab).is_empty()
    tab.press("s")
    wait(9s)
    expect score(tab) == Score { stamps }
  }

  notice = "This sponge has had its 3 stamps, so further ones set no record."
  expect notices(tab) == [notice]

  tab.press("r")
  wait(300ms)
  expect score(tab) == Score { refills: 1, stamps: 3 } and tab.is_visible(notice)

  tab.press("n")
  wait(300ms)
  expect score(tab) == Score {} and not tab.is_visible(notice)
}

test "the panel shows a record, and doesn't take it back when the demonstration is watched" {
  set_time_limit(60m)
  tab = open_room()
  for basin in 0..2 {
    if basin > 0 {
      tab.press("r")
      wait(8s)
    }

    do_rounds(tab, 6)
    tab.press("p")
    do_rounds(tab, 3)
  }

  tab.press("s")
  wait(6s)
  said = status(tab)
  expect said.starts_with("Masterful.") and said.ends_with("after 1 refill.")
  expect score(tab) == Score { refills: 1, stamps: 1, best: 1 }

  tab.press("w")
  wait(300ms)
  expect status(tab) == said

  // A stamp that comes after its help is another matter.
  tab.press("s")
  wait(6s)
  expect status(tab).contains("refills. The demonstration helped, so it's no record.")
  expect score(tab) == Score { refills: 2, stamps: 2, best: 1 }
}

test "all six buttons show their whole labels, and none overlaps another" {
  set_time_limit(5m)
  tab = open_room()
  tab.resize(each(1280, 390), 800)
  wait(200ms)
  labels: List<Text> = ["Unplug", "Refill", "Stamp", "New sponge", "Try again", "Watch"]
  expect tab.texts(css(".buttons button")) == labels
  expect not tab.overflows_horizontally(css("aside"))
  expect not tab.overflows_horizontally(css("html"))

  boxes = labels.map(label => tab.bounding_box(label))
  for k, box in boxes {
    expect not tab.overflows_horizontally(labels[k]) and box.height == boxes[0].height
    for earlier in boxes[..k] { expect comes_before(earlier, box) }
  }
}

// ## The pointer

test "the pointer finds the plug where it's drawn, in a window of another shape" {
  set_time_limit(5m)
  tab = open_room()
  tab.resize(1100, 396)
  draw_frames(tab)

  // The room fills the canvas's height at the usual scale, and has a margin at each side.
  canvas = tab.bounding_box(css("canvas"))
  margin = (canvas.width / scale - room.width) / 2.0
  expect canvas.height == room.height * scale and margin > 30.0
  expect is_brass(color_in_room(tab, margin + 54.0, 86.5))

  click_at(tab, margin + 51.0, 86.5)
  wait(300ms)
  expect tab.is_visible("Unplug")
  click_at(tab, margin + 54.0, 86.5)
  wait(300ms)
  expect tab.is_visible("Plug")
}

test "the bench under the plug isn't the plug, to the cursor or to a click" {
  set_time_limit(5m)
  tab = open_room()
  tab.resize(960, 860)
  wait(100ms)

  // The room fills the canvas's width, and two fifths of the spare height are under it.
  canvas = tab.bounding_box(css("canvas"))
  pixels = canvas.width / room.width
  top = (canvas.height - room.height * pixels) * 0.6
  for (x, y) in [(60.0, 122.0), (60.0, 110.0), (60.0, 96.0), (67.0, 92.0)] {
    expect tab.is_visible("Unplug") and figures(tab)[2] == (0, 0)
    tab.point_at(css("canvas"), x * pixels, top + y * pixels)
    tab.pointer_down()
    tab.pointer_up()
    wait(500ms)
    expect tab.is_visible("Plug") == (y < 93.0)
    expect (tab.count(css("canvas.on-plug")) == 1) == (y < 93.0)
  }
}

test "every click on the plug counts once, however the clicks fall between the frames" {
  set_time_limit(10m)
  tab = open_room()
  wait(100ms)
  point_at(tab, 60.0, 86.5)
  var is_unplugged = false

  // Each bit of `waits` says whether a frame passes after one of the presses or the releases.
  for clicks in 1..=2 {
    for waits in 0..(1 << (2 * clicks - 1)) {
      for turn in 0..2 * clicks {
        if turn % 2 == 0 { tab.pointer_down() } else { tab.pointer_up() }
        if (waits >> turn) % 2 == 1 { wait(17ms) }
      }

      wait(300ms)
      if clicks == 1 { is_unplugged = not is_unplugged }
      expect tab.is_visible(if is_unplugged { "Plug" } else { "Unplug" })
    }
  }
}

fn shows_tap_cursor(tab: BrowserTab, at: Point) -> Bool {
  point_at(tab, at.x, at.y)
  wait(40ms)
  tab.count(css("canvas.on-tap")) == 1
}

test "the cursor shows the tap up to two units from its brass as it's drawn, pipe included" {
  set_time_limit(5m)
  tab = open_room()
  tab.resize(1100, 396)
  draw_frames(tab)
  margin = room.point((tab.bounding_box(css("canvas")).width / scale - room.width) / 2.0, 0.0)

  // Each of these goes from bare wall straight at the spout, the neck, the handle or the pipe.
  for (from, way) in [
    (room.point(103.0, 31.0), room.point(0.0, -1.0)),
    (room.point(94.0, 20.5), room.point(1.0, 0.0)),
    (room.point(98.0, 9.0), room.point(0.7, 0.7)),
    (room.point(125.0, 4.5), room.point(-1.0, 0.0)),
    (room.point(128.0, 3.0), room.point(0.0, 1.0)),
    (room.point(145.0, 25.0), room.point(0.0, -1.0)),
  ] {
    var edge = margin + from
    while not is_warm(color_in_room(tab, edge.x, edge.y)) { edge += way / scale }
    expect shows_tap_cursor(tab, edge - way * 1.6) and not shows_tap_cursor(tab, edge - way * 2.5)
  }
}

test "a press on the tap is a refill, even if the sponge was let go in the same frame" {
  set_time_limit(5m)
  tab = open_room()
  wait(100ms)
  point_at(tab, 60.0, 70.0)
  tab.pointer_down()
  wait(100ms)
  tab.pointer_up()
  click_at(tab, 103.0, 20.0)
  wait(300ms)
  expect score(tab) == Score { refills: 1 }
}

test "a touch that's canceled lets go of the sponge" {
  set_time_limit(5m)
  tab = open_room()
  wait(300ms)
  full = figures(tab)[0].0
  tab.finger_down(css("canvas"), 60.0 * scale, 70.0 * scale)
  wait(1200ms)
  expect figures(tab)[0].0 < full * 85 / 100
  tab.cancel_touch()
  wait(3s)
  expect figures(tab)[0].0 > full * 95 / 100
}

// ## The keys

test "holding S down uses one stamp" {
  set_time_limit(5m)
  tab = open_room()
  wait(100ms)
  tab.key_down("s")
  wait(500ms)
  tab.key_repeat("s")
  tab.key_up("s")
  wait(13s)
  expect score(tab) == Score { stamps: 1 }
}

// Whether a key that's held down does anything more, on a sponge that came after it went down.
fn does_repeat(tab: BrowserTab, key: Str) -> Bool {
  wait(50ms)
  tab.key_down(key)
  wait(50ms)
  tab.click("New sponge")
  wait(300ms)
  if tab.is_visible(sponge_question) { tab.click("New sponge") }
  wait(300ms)
  before = tab.screen()
  tab.key_repeat(key)
  tab.key_up(key)
  wait(2s)
  tab.screen() != before
}

test "a key that's held down gives its order once, unless it's a squeeze" {
  set_time_limit(10m)
  tab = open_room()
  for command in panel.commands {
    expect "{command.keys} {does_repeat(tab, command.keys)}"
      == "{command.keys} {command.id is :squeeze(_)}"
  }
}

test "Ctrl+P gives no order, and P alone pulls the plug" {
  set_time_limit(5m)
  tab = open_room()
  wait(100ms)
  tab.press("ctrl+p")
  wait(500ms)
  expect tab.is_visible("Unplug") and figures(tab)[2] == (0, 0)

  tab.press("p")
  wait(500ms)
  expect tab.is_visible("Plug") and figures(tab)[2].0 > 0
}

// ## Orders in a row

test "a click on the plug drops the waiting orders, and the key P doesn't" {
  set_time_limit(10m)
  (is_clicked, stamps) = each((true, 0), (false, 1))
  tab = open_room()
  wait(100ms)
  for key in ["1", "2", "3", "s"] { tab.press(key) }
  wait(500ms)
  if is_clicked { click_at(tab, 60.0, 87.0) } else { tab.press("p") }
  wait(20s)
  expect tab.is_visible("Plug") and score(tab) == Score { stamps }
}

test "three quick presses of S make two stamps, since the third is dropped as a repeat" {
  set_time_limit(10m)
  tab = open_room()
  for _ in 0..3 {
    wait(100ms)
    tab.press("s")
  }

  wait(30s)
  expect score(tab) == Score { stamps: 2 }
}

// ## Stamping by hand

test "a sponge that's held on the paper is stamped, even with the pointer far past it" {
  set_time_limit(5m)
  tab = open_room()
  press_and_drag(tab, point(78.0, 71.0), each(papers_middle, point(1.0, 1.0)))
  wait(5s)
  expect score(tab).stamps == 1 and grains_in_basin(tab) < 100_000
}

test "a tremble at the paper leaves the count at one stamp" {
  set_time_limit(5m)
  tab = open_room()
  press_and_drag(tab, point(60.0, 71.0), point(34.0, 30.0))
  wait(4s)
  for _ in 0..2 {
    point_at(tab, 34.0, 30.5)
    wait(50ms)
    point_at(tab, 34.0, 30.0)
    wait(1500ms)
  }

  expect score(tab).stamps == 1 and notices(tab).is_empty()
}

test "a sponge that has stamped, and stays on the sheet, is neither stamped again nor squeezed" {
  set_time_limit(10m)
  tab = open_room()
  press_and_drag(tab, point(60.0, 71.0), papers_middle)
  wait(5s)
  drag(tab, papers_middle, point(46.0, 21.5))
  drag(tab, point(46.0, 21.5), papers_middle)
  wait(5s)
  expect score(tab).stamps == 1 and grains_in_basin(tab) < 100_000
}

test "the key 3 squeezes a sponge that was let go at the paper a frame before" {
  set_time_limit(5m)
  tab = open_room()
  press_and_drag(tab, point(60.0, 71.0), papers_middle)
  wait(5s)
  tab.pointer_up()
  wait(16ms)
  tab.press("3")
  wait(5s)
  expect score(tab).stamps == 1 and grains_in_basin(tab) > 300_000
}

test "Lift and Dunk wring a sponge that was let go before its stamp landed, and Stamp stamps it" {
  set_time_limit(10m)
  key = each("l", "d", "s")
  tab = open_room()
  press_and_drag(tab, point(60.0, 71.0), papers_middle)
  wait(1s)
  tab.pointer_up()
  wait(16ms)
  tab.press(key)
  wait(12s)
  if key == "s" {
    expect score(tab).stamps == 1 and grains_in_basin(tab) < 100_000
  } else {
    expect score(tab).stamps == 0 and grains_in_basin(tab) > 500_000
  }
}

// ## The demonstration

test "opening Keys and pointing at the sponge don't hold off the demonstration" {
  set_time_limit(5m)
  tab = open_room()
  wait(100ms)
  tab.click(css("summary"))
  point_at(tab, 60.0, 71.0)
  wait(200ms)
  expect tab.count(css("canvas.on-sponge")) == 1 and not is_watching(tab)

  wait(9800ms)
  expect status(tab) == "You're watching a demonstration. Press anywhere in the room to take over."
}

test "taking over from the demonstration is told at once that this try can't set a record" {
  set_time_limit(5m)
  tab = open_room()
  wait(11s)
  expect is_watching(tab) and not tab.is_visible(helped_notice)

  tab.press("3")
  wait(200ms)
  expect tab.is_visible(helped_notice)

  tab.press("n")
  wait(200ms)
  expect not tab.is_visible(helped_notice) and score(tab) == Score {}
}

test "a finger on the canvas takes over from the demonstration, and a second finger is ignored" {
  set_time_limit(5m)
  tab = open_room()
  wait(100ms)
  tab.click("Watch")
  wait(300ms)
  expect is_watching(tab)
  tab.finger_down(css("canvas"), 60.0 * scale, 70.0 * scale)
  wait(100ms)
  tab.finger_down(css("canvas"), 103.0 * scale, 20.0 * scale, finger: 2)
  tab.finger_up(finger: 2)
  wait(1200ms)
  draw_frames(tab)
  expect status(tab).contains("Nothing is stamped yet.") and score(tab).refills == 0
  expect is_glove(color_in_room(tab, 60.0, 76.0)) and tab.is_visible(helped_notice)
}

// ## Trying again

test "T is in the list of keys, and brings back the opening figures and the plug" {
  set_time_limit(10m)
  tab = open_room()
  wait(100ms)
  for key in ["7", "x", "p"] {
    tab.press(key)
    wait(if key == "x" { 4s } else { 500ms })
  }

  wait(10s)
  expect tab.is_visible("Plug") and figures(tab)[4].1 == 11_668_705
  tab.press("t")
  wait(200ms)
  expect figures(tab) == opening_figures and tab.is_visible("Unplug")

  wait(1m)
  expect figures(tab) == opening_figures and status(tab) == no_verdict
  tab.click(css("summary"))
  expect tab.texts(css("details"))[0].contains("Try again T")
}

// Which of the first sponge's pores have left a dark mark on the paper.
fn dark_pores(tab: BrowserTab) -> List<Bool> {
  draw_frames(tab)
  World(1).sponge.foam.pores.map(pore => {
    is_dark(color_in_room(tab, paper.center.x + pore.at.x, paper.center.y + pore.at.y))
  })
}

test "Try again after three stamps gives blank paper, and then the same spots and verdict" {
  set_time_limit(10m)
  tab = open_room()
  wait(100ms)
  tab.press("s")
  wait(9s)
  first_print = dark_pores(tab)
  for _ in 0..2 {
    tab.press("s")
    wait(9s)
  }

  expect first_print.has(true) and notices(tab).size == 1
  tab.click("Try again")
  wait(200ms)
  draw_frames(tab)
  expect score(tab) == Score {}
  expect status(tab) == no_verdict
  expect count_colors(tab, (16, 22), (52, 22), is_white) == 19

  tab.press("s")
  wait(9s)
  expect status(tab) == unrinsed_verdict
  expect score(tab) == Score { stamps: 1 } and dark_pores(tab) == first_print
}

test "T stops the demonstration, and takes away the notice that it helped" {
  set_time_limit(5m)
  has_taken_over = each(false, true)
  tab = open_room()
  wait(11s)
  if has_taken_over { tab.press("3") }
  wait(200ms)
  expect if has_taken_over { tab.is_visible(helped_notice) } else { is_watching(tab) }

  tab.press("t")
  wait(10s)
  expect figures(tab) == opening_figures and status(tab) == no_verdict
}

// It returns all that the panel shows at the end, while the sponge is still drinking. The page sees
// keys only at its frames, so these waits are whole numbers of a test's frames, which take 16 ms.
fn play_short_try(tab: BrowserTab) -> Text {
  for key in ["2", "8", "4", "s"] {
    wait(155 * 16ms)
    tab.press(key)
  }

  wait(562 * 16ms)
  tab.screen()
}

test "the same keys at the same moments end with the same panel, in every try" {
  set_time_limit(10m)
  tab = open_room()
  first = play_short_try(tab)
  expect score(tab) == Score { stamps: 1 }
  for _ in 0..2 {
    for _ in 0..2 { tab.press("t") }
    expect play_short_try(tab) == first
  }
}

// ## With no GPU

test "a browser with no WebGPU is told so, and is shown no buttons" {
  tab = open_room(has_gpu: false)
  expect tab.is_visible("This page needs WebGPU.")

  wait(3s)
  expect tab.is_visible("This page needs WebGPU.") and not tab.is_visible("Stamp")
}

test "the game is still there after the GPU has been lost" {
  set_time_limit(5m)
  tab = open_room()
  wait(100ms)
  tab.click("Unplug")
  wait(500ms)
  drained = figures(tab)[2].0
  tab.lose_gpu(missing_for: 1s)
  wait(3s)
  draw_frames(tab)
  expect tab.is_visible("Plug") and figures(tab)[2].0 > drained > 0
  expect is_brass(color_in_room(tab, 103.0, 22.0))
}

test "an order is carried out while the GPU is lost, but the water waits until it's back" {
  set_time_limit(10m)
  tab = open_room()
  wait(100ms)
  tab.lose_gpu(missing_for: 5s)
  tab.press("p")
  wait(3s)
  expect tab.texts(css(".buttons button"))[0] == "Plug" and figures(tab)[2] == (0, 0)

  wait(10s)
  expect figures(tab)[2].0 > 500_000
}

test "a lost GPU is said to be missing only once it has been looked for again, and the buttons stay" {
  set_time_limit(5m)
  tab = open_room()
  wait(100ms)
  tab.lose_gpu(missing_for: 3s)
  for (time, is_missing) in [(1s, false), (2s, true), (1500ms, false)] {
    wait(time)
    expect tab.is_visible("This page needs WebGPU.") == is_missing and tab.is_visible("Stamp")
  }
}
