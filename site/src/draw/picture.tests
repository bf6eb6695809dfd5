// These open the page, and look at what it draws.
import test_tabs { BrowserTab, css, wait }
import ../lattice
import ../page_helpers {
  click_at, color_in_room, count_colors, do_rounds, draw_frames, figures, is_balanced, is_brass,
  is_clean_water, is_dark, is_foam, is_glass, is_glove, is_hollow, is_indigo, is_purple, is_rose,
  is_sea_green, is_teal, is_tile, is_white, open_room, point_at, status, unrinsed_verdict,
}
import ../paper
import ../room { Point }

with test_tabs

// ## The room

test "the basin stands against the wall, with clean water in it" {
  set_time_limit(5m)
  tab = open_room()
  draw_frames(tab)
  expect is_tile(color_in_room(tab, 2.0, 30.0))
  expect is_white(color_in_room(tab, 100.0, 47.0))
  expect is_clean_water(color_in_room(tab, 100.0, 70.0))
  expect color_in_room(tab, 100.0, 82.5).g < color_in_room(tab, 100.0, 80.0).g - 20  // The rack.
}

test "clear glass stands on both of the basin's sides, up to the top of the window" {
  set_time_limit(5m)
  tab = open_room()
  draw_frames(tab)
  for y in [1.0, 39.0] {
    expect is_glass(color_in_room(tab, 5.2, y)) and is_tile(color_in_room(tab, 2.5, y))
  }

  for y in [1.0, 24.0, 39.0] {
    expect is_glass(color_in_room(tab, 114.8, y)) and is_tile(color_in_room(tab, 111.0, y))
  }
}

test "the plug pops up and drains the basin into the tank, and the tap fills it again" {
  set_time_limit(5m)
  tab = open_room()
  draw_frames(tab)
  expect is_brass(color_in_room(tab, 103.0, 22.0)) and is_brass(color_in_room(tab, 56.0, 86.5))
  expect not is_clean_water(color_in_room(tab, 35.0, 96.2))

  click_at(tab, 60.0, 86.0)
  wait(6s)
  draw_frames(tab)
  expect is_brass(color_in_room(tab, 56.0, 84.0))
  expect is_white(color_in_room(tab, 100.0, 70.0)) and is_tile(color_in_room(tab, 103.0, 32.0))
  expect is_clean_water(color_in_room(tab, 35.0, 96.2))

  click_at(tab, 103.0, 20.0)
  wait(2s)
  draw_frames(tab)
  expect is_clean_water(color_in_room(tab, 103.0, 32.0))
}

test "a sponge that's held at the running tap is seen below it, with water running down the glass" {
  set_time_limit(10m)
  tab = open_room()
  wait(100ms)
  point_at(tab, 60.0, 71.0)
  tab.pointer_down()
  wait(50ms)
  point_at(tab, 100.0, 25.0)
  wait(3s)
  tab.press("r")
  wait(9s)
  draw_frames(tab)
  expect is_brass(color_in_room(tab, 103.0, 22.0)) and not is_glove(color_in_room(tab, 103.0, 22.0))
  expect count_colors(tab, (96, 32), (106, 46), is_foam) > 3
  expect count_colors(tab, (113, 32), (113, 40), is_clean_water) > 2
  expect count_colors(tab, (112, 20), (112, 22), is_clean_water) == 0
}

test "each dropper shows its paint, and a held one clouds the water under it" {
  set_time_limit(5m)
  tab = open_room()
  draw_frames(tab)
  expect is_rose(color_in_room(tab, 71.0, 19.0)) and is_indigo(color_in_room(tab, 79.5, 19.0))
  expect is_teal(color_in_room(tab, 88.0, 19.0))

  point_at(tab, 71.0, 10.0)
  tab.pointer_down()
  wait(2s)
  draw_frames(tab)
  expect count_colors(tab, (67, 54), (75, 58), is_rose) > 2
}

// ## The sponge

test "the sponge shows yellow foam, clean pores at its edge and paint in its heart" {
  set_time_limit(5m)
  tab = open_room()
  wait(1s)
  draw_frames(tab)
  expect count_colors(tab, (40, 61), (80, 63), is_foam) > 3
  expect count_colors(tab, (40, 62), (80, 62), is_clean_water) > 3
  expect count_colors(tab, (40, 61), (80, 61), is_rose) == 0
  expect count_colors(tab, (56, 66), (64, 76), is_rose) > 2
}

test "holding the pointer down brings fingers that flatten the sponge, and a cloud comes out" {
  set_time_limit(5m)
  tab = open_room()
  wait(1s)
  draw_frames(tab)
  expect count_colors(tab, (87, 60), (101, 84), is_indigo) == 0
  expect not is_glove(color_in_room(tab, 72.0, 44.0))

  point_at(tab, 75.0, 70.0)
  tab.pointer_down()
  wait(1200ms)
  draw_frames(tab)
  expect is_glove(color_in_room(tab, 72.0, 44.0))

  // A finger and the thumb are where there was foam.
  expect is_glove(color_in_room(tab, 70.0, 62.0)) and is_glove(color_in_room(tab, 75.0, 76.0))
  expect count_colors(tab, (87, 60), (101, 84), is_indigo) > 5
}

// Bubbles stand out best where they rise in front of the glove.
fn count_bubbles_on_glove(tab: BrowserTab) -> Int {
  var count = 0
  for x in [54, 55, 56, 57, 58, 63, 64, 65, 66, 67, 72, 73, 74, 75, 76] {
    for y in 54..58 {
      if color_in_room(tab, F64(x), F64(y)).g > 190 { count += 1 }
    }
  }

  count
}

// This looks just above the middle of each pore, since air collects at the top.
fn count_hollows_at_right_end(tab: BrowserTab) -> Int {
  sponge = World(1).sponge
  places =
    sponge.foam.pores.filter(pore => pore.at.x > 19.0).map(pore => sponge.body.place(pore.at))
  places.count(at => is_hollow(color_in_room(tab, at.x, at.y - 0.3)))
}

test "a sponge that's wrung in the empty basin shows hollow pores, and bubbles once it's sunk" {
  set_time_limit(15m)
  tab = open_room()
  draw_frames(tab)
  expect count_hollows_at_right_end(tab) == 0

  tab.press("p")
  wait(4s)
  for key in ["1", "3", "5"] { tab.press(key) }
  wait(8s)
  draw_frames(tab)
  expect count_hollows_at_right_end(tab) > 8

  // What was wrung out has colored the tank.
  tank = color_in_room(tab, 35.0, 96.2)
  expect tank.b > tank.g + 25

  tab.press("r")
  wait(6s)
  point_at(tab, 60.0, 62.0)
  tab.pointer_down()
  wait(50ms)
  point_at(tab, 60.0, 85.0)
  wait(800ms)
  draw_frames(tab)
  expect count_bubbles_on_glove(tab) > 2
}

test "a sponge that's wrung out looks damp in its own colors, and prints across its face" {
  set_time_limit(20m)
  tab = open_room()
  tab.press("p")
  do_rounds(tab, 4)
  draw_frames(tab)
  expect 62_000 <= figures(tab)[0].0 < 65_000

  // These are its top rows, which are the driest.
  expect count_colors(tab, (36, 61), (46, 67), is_sea_green) > 3
  expect count_colors(tab, (72, 61), (82, 67), is_purple) > 3

  tab.press("s")
  wait(9s)
  draw_frames(tab)
  expect status(tab).contains("Not clean yet.")

  // These are the print's top left and bottom right corners, far from the knots.
  expect count_colors(tab, (12, 13), (18, 17), is_sea_green) > 5
  expect count_colors(tab, (50, 27), (56, 31), is_purple) > 5
}

// ## The print

// Where the first sponge's paint is strongest, compared with the same place on its other side.
fn most_lopsided_pore() -> Point {
  world = World(1)
  strengths = world.ledger.pores.map(mix => mix.pigment() / mix.water)
  var best = 0, best_lead = 0
  for pore, strength in strengths {
    mirror = pore + (lattice.rows - 1 - 2 * lattice.row_of(pore)) * lattice.columns
    lead = strength * 100 / (strengths[mirror] + 10)
    if lead > best_lead { (best, best_lead) = (pore, lead) }
  }

  world.sponge.foam.pores[best].at
}

test "a sponge that's held to the paper leaves a print with its paints in their places" {
  set_time_limit(5m)
  tab = open_room()
  wait(1s)
  draw_frames(tab)
  expect count_colors(tab, (16, 22), (52, 22), is_white) == 19

  point_at(tab, 60.0, 70.0)
  tab.pointer_down()
  wait(50ms)
  point_at(tab, 34.0, 21.0)
  wait(4s)
  tab.pointer_up()
  wait(2s)
  draw_frames(tab)
  expect count_colors(tab, (17, 20), (23, 22), is_teal) > 2
  expect count_colors(tab, (31, 20), (37, 22), is_rose) > 2
  expect count_colors(tab, (45, 20), (51, 22), is_indigo) > 2
  expect is_white(color_in_room(tab, 34.0, 35.5))

  // The print isn't upside down.
  at = most_lopsided_pore()
  here = color_in_room(tab, paper.center.x + at.x, paper.center.y + at.y)
  mirrored = color_in_room(tab, paper.center.x + at.x, paper.center.y - at.y)
  expect here.r + here.g + here.b < mirrored.r + mirrored.g + mirrored.b - 20
}

test "the spots are announced and counted, and are seen on the paper but not in the sponge" {
  set_time_limit(5m)
  tab = open_room()
  wait(300ms)
  draw_frames(tab)
  expect tab.has_text(css("hgroup p"), "Two spots of dried paint are hidden in the sponge.")
  expect tab.has_text(css("hgroup p"), "The paper shows them, and kneading frees them")
  expect figures(tab)[0] == (186_000, 11_493_705) and figures(tab)[4].1 == 11_493_705

  // These pores are at the rim of each spot, where there's next to no wet paint.
  world = World(1)
  for spot in world.spots {
    pore = spot.pores.min_by(k => world.ledger.pores[k].pigment()) else panic("it has no pores")
    at = world.sponge.body.place(world.sponge.foam.pores[pore].at)
    color = color_in_room(tab, at.x, at.y)
    expect color.r + color.g + color.b > 450
  }

  tab.press("s")
  wait(9s)
  draw_frames(tab)
  expect status(tab) == unrinsed_verdict
  expect is_balanced(figures(tab))
  for k, pore in world.sponge.foam.pores {
    at = paper.center + pore.at
    expect is_dark(color_in_room(tab, at.x, at.y)) == (world.ledger.dried[k].pigment() > 0)
  }
}
