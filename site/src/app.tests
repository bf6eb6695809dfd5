import test_tabs { BrowserTab, TestColor, css, open_blank_tab, wait }

with test_tabs

// The canvas has the room's own shape, at this many pixels for each of its units.
const scale = 4.0

fn open_room() -> BrowserTab {
  tab = open_blank_tab()
  tab.add_gpu()
  tab.resize(480, 396)
  tab.visit("/")
  tab.set_gpu_drawing(false)
  tab
}

// Drawing is slow on a test's GPU, so it's only turned on for the frames that are looked at.
fn draw(tab: BrowserTab) {
  tab.set_gpu_drawing(true)
  wait(40ms)
}

fn color_in_room(tab: BrowserTab, x: F64, y: F64) -> TestColor {
  tab.color_at(css("canvas"), x * scale, y * scale)
}

fn is_tile(color: TestColor) -> Bool { color.r < 70 and color.g > color.r + 30 }
fn is_white(color: TestColor) -> Bool { min(color.r, color.b) > 205 and color.r >= color.b }

fn is_clean_water(color: TestColor) -> Bool {
  color.r > 150 and color.g > color.r + 12 and color.b > color.r + 12
}

test "the basin stands against the wall, with clean water in it" {
  tab = open_room()
  draw(tab)
  expect is_tile(color_in_room(tab, 2.0, 26.0))
  expect is_white(color_in_room(tab, 100.0, 47.0))
  expect is_clean_water(color_in_room(tab, 100.0, 70.0))
}

test "a browser with no WebGPU is told so" {
  tab = open_blank_tab()
  tab.visit("/")
  expect tab.is_visible("This page needs WebGPU.")
}
