// What the page's tests share: opening it, working the pointer, and reading the panel and the
// picture. Places are in the room's units.
import test_tabs { BoundingBox, BrowserTab, TestColor, css, open_blank_tab, wait }
import ./room { Point }
import ./world { World }

// ## Opening it

// In this window the canvas has the room's own shape, at `scale` pixels for each of its units.
pub const usual_window = (480, 800)
pub const scale = 4.0

pub fn open_room(has_gpu: Bool = true) -> BrowserTab {
  tab = open_blank_tab()
  if has_gpu { tab.add_gpu() }
  tab.resize(usual_window.0, usual_window.1)
  tab.visit("/")
  if has_gpu { tab.set_gpu_drawing(false) }
  tab
}

// ## Playing

pub fn point_at(tab: BrowserTab, x: F64, y: F64) {
  tab.point_at(css("canvas"), x * scale, y * scale)
}

pub fn click_at(tab: BrowserTab, x: F64, y: F64) {
  point_at(tab, x, y)
  tab.pointer_down()
  tab.pointer_up()
}

// It takes two thirds of a second.
pub fn drag(tab: BrowserTab, from: Point, to: Point) {
  for frame in 1..=42 {
    at = from.mix(to, F64(frame) / 42.0)
    point_at(tab, at.x, at.y)
    wait(16ms)
  }
}

// It doesn't let go.
pub fn press_and_drag(tab: BrowserTab, from: Point, to: Point) {
  wait(100ms)
  point_at(tab, from.x, from.y)
  tab.pointer_down()
  drag(tab, from, to)
}

// That puts the sponge at stake, and some of its paint in the basin.
pub fn squeeze_once(tab: BrowserTab) {
  wait(100ms)
  tab.press("3")
  wait(2500ms)
}

// A round is the keys 1 to 5, and the time that their squeezes take.
pub fn do_rounds(tab: BrowserTab, rounds: Int) {
  for _ in 0..rounds {
    for key in ["1", "2", "3", "4", "5"] { tab.press(key) }
    wait(11s)
  }
}

// ## Reading the panel

pub const no_verdict = "Nothing is stamped yet. The paper shows paint that the foam hides."

pub const unrinsed_verdict = "Not clean yet. 100.0% of the paint was left after 0 refills."
  + " Dried paint alone is 15.7%, so knead where the print is darkest."

pub const helped_notice =
  "The demonstration helped, so this try can't set a record. Another try can."

pub const sponge_question =
  "You'd lose this sponge and your work on it. Press New sponge or N again to go on."

pub const work_question =
  "You'd lose your work on this sponge. Press Try again or T again to go on."

pub const watch_question =
  "This sponge would lose its chance of a record. Press Watch or W again to go on."

pub data Score { refills: Int = 0, stamps: Int = 0, best: Int? = none }

pub fn score(tab: BrowserTab) -> Score {
  [refills, stamps, best] = tab.texts(css(".score dd")) else panic("there aren't three counts")
  Score {
    refills: count_in(refills),
    stamps: count_in(stamps),
    best: if best == "–" { none } else { count_in(best) },
  }
}

fn count_in(text: Str) -> Int {
  count = text.to_int() else panic("it isn't a number")
  expect text == "{count}"
  count
}

// The verdict, or what stands in for it, and then any notices.
pub fn status(tab: BrowserTab) -> Text {
  [said] = tab.texts(css(".verdict")) else panic("there isn't just one")
  said
}

pub fn notices(tab: BrowserTab) -> List<Text> { tab.texts(css(".verdict small")) }

pub fn questions(tab: BrowserTab) -> List<Text> { tab.texts(css(".question")) }

pub fn is_watching(tab: BrowserTab) -> Bool { status(tab).contains("You're watching") }

// The water and the paint in the sponge, the basin, the drain and the paper, and then their supply.
pub fn figures(tab: BrowserTab) -> List<(Int, Int)> {
  numbers = tab.texts(css("tbody td")).filter_map(cell => cell.replace(",", "").to_int())
  List.filled_by(5, row => (numbers[row * 2], numbers[row * 2 + 1]))
}

pub fn grains_in_basin(tab: BrowserTab) -> Int { figures(tab)[1].1 }

// Each sponge begins with its own amount of paint.
pub fn has_first_sponge(tab: BrowserTab) -> Bool { figures(tab)[4].1 == World(1).stain }

pub fn is_balanced(rows: [(Int, Int)]) -> Bool {
  (rows[..4].sum(row => row.0), rows[..4].sum(row => row.1)) == rows[4]
}

// Whether `a` is wholly to the left of `b`, or wholly above it.
pub fn comes_before(a: BoundingBox, b: BoundingBox) -> Bool {
  a.x + a.width <= b.x or a.y + a.height <= b.y
}

pub fn are_apart(a: BoundingBox, b: BoundingBox) -> Bool {
  comes_before(a, b) or comes_before(b, a)
}

// ## Reading the picture

// Drawing is slow on a test's GPU, so it's only turned on for the frames that are looked at.
pub fn draw_frames(tab: BrowserTab) {
  tab.set_gpu_drawing(true)
  wait(40ms)
  tab.set_gpu_drawing(false)
}

pub fn color_in_room(tab: BrowserTab, x: F64, y: F64) -> TestColor {
  tab.color_at(css("canvas"), x * scale, y * scale)
}

// How many of the places on a fine grid over part of the room have a color that passes a test.
pub fn count_colors(
  tab: BrowserTab,
  from: (Int, Int),
  to: (Int, Int),
  passes: fn(TestColor) -> Bool,
) -> Int {
  var count = 0
  for y in from.1..=to.1 by 2 {
    for x in from.0..=to.0 by 2 {
      if passes(color_in_room(tab, F64(x), F64(y))) { count += 1 }
    }
  }

  count
}

pub fn is_tile(color: TestColor) -> Bool { color.r < 70 and color.g > color.r + 30 }

pub fn is_white(color: TestColor) -> Bool { min(color.r, color.b) > 205 and color.r >= color.b }

pub fn is_dark(color: TestColor) -> Bool { color.r + color.g + color.b < 160 }

pub fn is_glass(color: TestColor) -> Bool { 75 < color.r < 200 and color.g > color.r + 15 }

pub fn is_brass(color: TestColor) -> Bool { color.r > color.g + 15 and color.g > color.b + 40 }

// Unlike the tiles, even the brass's darkest side is more red than green.
pub fn is_warm(color: TestColor) -> Bool { color.r > color.g }

pub fn is_glove(color: TestColor) -> Bool {
  color.r > 170 and color.r > color.g + 60 and color.g < 150 and color.g > color.b
}

pub fn is_foam(color: TestColor) -> Bool { color.r > 200 and color.g > 140 and color.b < 120 }

pub fn is_hollow(color: TestColor) -> Bool {
  color.r < 190 and color.r > color.g + 25 and color.g > color.b + 30
}

pub fn is_clean_water(color: TestColor) -> Bool {
  color.r > 150 and color.g > color.r + 12 and color.b > color.r + 12
}

pub fn is_rose(color: TestColor) -> Bool { color.r > color.g + 60 and color.b > color.g + 15 }

pub fn is_indigo(color: TestColor) -> Bool { color.b > color.g + 40 and color.b > color.r + 40 }

pub fn is_teal(color: TestColor) -> Bool {
  color.g > color.r + 70 and color.b > color.r + 70 and color.g > 150
}

pub fn is_sea_green(color: TestColor) -> Bool { color.g > color.r + 10 and color.b > color.r + 10 }

pub fn is_purple(color: TestColor) -> Bool { color.b > color.g + 15 and color.r > color.g + 15 }
