import ./fixtures { key_places, wringing_places }
import ./mix { Mix }
import ./routine { Move }

fn hold_at(edit world: World, at: Point, steps: Int) {
  for _ in 0..steps { world.step(Pointer { at, is_pressed: true }) }
}

// Grabs the sponge, throws it to a place anywhere in or near the room, holds it there and lets go.
fn manhandle(edit world: World, along: F64, to: Point, held_steps: Int) {
  world.step(Pointer { at: world.sponge.body.carry(point(along, 0.0)), is_pressed: true })
  for _ in 0..held_steps { world.step(Pointer { at: to, is_pressed: true }) }
  for _ in 0..40 { world.step(none) }
}

test "however roughly it's handled, a plugged basin keeps its water and the sponge stays sound" {
  set_time_limit(3m)
  seed = each(0..6)
  var world = World(seed), rng = random.new(seed)
  supplied = copy world.ledger.supplied
  for _ in 0..8 {
    to = point(rng.float() * 160.0 - 20.0, rng.float() * 140.0 - 20.0)
    manhandle(edit world, rng.float() * 40.0 - 20.0, to, rng.between(10, 160))
    expect world.ledger.drain == Mix {} and world.ledger.supplied == supplied
    expect world.water.drops.size == world.ledger.drops.size
    expect world.water.drops.all(
      drop => room.left < drop.at.x < room.right and drop.at.y < room.floor
    )
    for k, chamber in world.sponge.chambers {
      expect 0.0 <= chamber.air and F64(world.ledger.pores[k].water) < chamber.room + 200.0
    }
  }
}

test "however roughly it's wrung, a sponge gets down to a third, and every pore is left damp" {
  set_time_limit(3m)
  seed = each(0..6)
  var world = World(seed), rng = random.new(seed)
  start = world.ledger.tally().sponge.water
  world.plumbing.toggle_plug()
  for _ in 0..40 {
    to = point(rng.float() * 160.0 - 20.0, rng.float() * 140.0 - 20.0)
    along = rng.float() * 40.0 - 20.0

    // A stamp may take it lower. The glass and the top of the room stop it at the paper.
    if paper.is_near_enough_to_stamp((to - point(along, 0.0)).max(paper.center)) { continue }
    manhandle(edit world, along, to, rng.between(10, 160))
    expect 3 * world.ledger.tally().sponge.water >= start
    for k, chamber in world.sponge.chambers {
      expect 0.0 <= chamber.air and F64(world.ledger.pores[k].water) < chamber.room + 200.0
    }
  }

  // Air that rushes in can sweep a pore dry for a moment, until its neighbors wet it again.
  for _ in 0..120 { world.step(none) }
  expect world.ledger.tally().sponge.water < start * 35 / 100
  for k, pore in world.sponge.foam.pores {
    expect F64(world.ledger.pores[k].water) > pore.room * 0.15
  }
}

test "a dropper drips its own paint for as long as it's held, until the basin is nearly full" {
  set_time_limit(2m)
  var world = World(1)
  before = copy world.ledger.supplied
  for _ in 0..20 {
    world.step(Pointer { at: point(88.0, 10.0), is_pressed: true })
  }

  expect world.ledger.tally().basin.teal == 2 * 7 * 25_000
  expect world.ledger.supplied
    == Mix { ..before, water: before.water + 1400, teal: before.teal + 350_000 }

  for _ in 0..1500 {
    world.step(Pointer { at: point(71.0, 10.0), is_pressed: true })
  }

  expect 640_000 <= world.ledger.loose_water() < 641_000 and world.level > room.rim + 3.0
}

// The sum of the sideways speeds of the drops around a place.
fn stream_near(world: World, at: Point) -> F64 {
  var sum = 0.0
  for k in world.water.near(at, 3.0) { sum += world.water.drops[k].velocity.x }
  sum
}

test "dragging through the water stirs it, and hovering doesn't" {
  var stirred = World(1), hovered = World(1)
  for k in 0..20 {
    at = point(10.0 + F64(k) * 0.6, 65.0)
    stirred.step(Pointer { at, is_pressed: true })
    hovered.step(Pointer { at, is_pressed: false })
  }

  expect stream_near(stirred, point(21.0, 65.0)) > 500.0
  expect stream_near(hovered, point(21.0, 65.0)).abs() < 50.0
}

test "the water that's lifted on top of the sponge soon runs off" {
  var world = World(1)
  world.step(Pointer { at: point(60.0, 70.0), is_pressed: true })
  for k in 0..240 {
    world.step(Pointer { at: point(60.0 + F64(k % 2) * 2.0, 25.0), is_pressed: true })
  }

  expect world.water.drops.count(drop => drop.at.y < 16.0) < 20
}

test "a refill sends no wave over either rim" {
  var world = World(1)
  world.plumbing.refill()
  for _ in 0..840 {
    world.step(none)
    above = world.water.drops.filter(drop => drop.at.y < room.rim)
    expect above.count(drop => drop.at.x < 15.0 or drop.at.x > 108.0) < 10
  }

  expect not world.plumbing.is_refilling()
}

test "no drop jumps or gets inside the sponge, while it's squeezed, lifted, drained and refilled" {
  set_time_limit(2m)
  var world = World(2), longest = 0.0, deepest = 0.0
  for step in 0..900 {
    places = Map.of(world.water.drops, drop => (drop.serial, drop.at))
    shape = copy world.sponge.body
    if step == 300 { world.refill() }
    at = point(60.0, if step % 450 < 150 { 70.0 } else { 35.0 })
    world.step(Pointer { at, is_pressed: step % 450 < 350 })
    for drop in world.water.drops {
      was = places.get(drop.serial) else continue
      longest = max(longest, (drop.at - was).length())
      deepest = max(deepest, shape.contact(drop.at)?.depth else 0.0)
    }
  }

  expect longest < 4.0 and deepest < 0.5
}

test "just the drops that touch a mouth are found, as it's squeezed, lifted, drained and refilled" {
  set_time_limit(2m)
  var world = World(2)
  for step in 0..900 {
    if step == 300 { world.refill() }
    at = point(60.0, if step % 450 < 150 { 70.0 } else { 35.0 })
    world.step(Pointer { at, is_pressed: step % 450 < 350 })
    if step % 5 != 0 { continue }
    for mouth in world.sponge.foam.mouths {
      place = world.sponge.body.place(mouth.at)
      var touching = List<Size>()
      for k, drop in world.water.drops {
        if (drop.at - place).length() <= 2.0 { touching.push(k) }
      }

      expect world.water.near(place, 2.0).sorted() == touching
    }
  }
}

test "the level is where the water's surface is, with the sponge in it or lifted out" {
  var world = World(1)
  hold_at(edit world, point(60.0, 70.0), 1)
  to = point(60.0, each(70.0, 20.0))
  hold_at(edit world, to, 300)

  // The water sloshes, so this is an average over time, and over both sides of the sponge.
  var gap = 0.0
  for _ in 0..120 {
    hold_at(edit world, to, 1)
    beside = world.water.drops.filter(drop => (drop.at.x - 60.0).abs() > 30.0)
    middle = beside.sum(drop => drop.at.y) / F64(beside.size)
    gap += (2.0 * middle - room.floor - world.level) / 120.0
  }

  expect gap.abs() < 1.5
}

test "holding the tap is one refill, and holding the plug is one pull" {
  set_time_limit(2m)
  var world = World(1)
  hold_at(edit world, point(103.0, 20.0), 900)
  expect world.plumbing.refills == 1 and world.plumbing.stage == :plugged

  world.step(none)
  for _ in 0..10 {
    hold_at(edit world, point(60.0, 86.5), 1)
    expect world.plumbing.stage == :unplugged
  }
}

test "a click on the plug drains the basin, and one on the bench below it doesn't" {
  set_time_limit(2m)
  (at, is_on_plug) = each(
    (point(60.0, 87.0), true),
    (point(53.0, 84.0), true),
    (point(67.0, 92.0), true),
    (point(60.0, 96.0), false),
    (point(60.0, 110.0), false),
    (point(60.0, 122.0), false),
  )
  var world = World(1)
  hold_at(edit world, at, 1)
  for _ in 0..360 { world.step(none) }
  expect world.plumbing.is_unplugged() == is_on_plug
  expect (world.ledger.drain == Mix {}) == not is_on_plug
}

test "the plug is all of its area, down to height 93, and nothing else in the tallest window" {
  world = World(1)
  for x in 90..=150 {
    for y in 150..=600 {
      at = point(F64(x), F64(y)) / 2.0
      expect (world.target_at(at) == :plug) == (106 <= x <= 134 and 167 <= y <= 186)
    }
  }
}

test "a press that begins in the water works nothing that it's dragged over" {
  var world = World(1)
  supplied = copy world.ledger.supplied
  hold_at(edit world, point(12.0, 65.0), 2)
  for at in [point(71.0, 10.0), point(103.0, 20.0), point(60.0, 86.5), point(60.0, 70.0)] {
    hold_at(edit world, at, 2)
    expect world.hand.grip() is none
  }

  expect world.ledger.supplied == supplied and world.plumbing.stage == :plugged
}

test "each dropper gives its own paint" {
  (x, paint) = each(
    (71.0, Mix { water: 700, rose: 175_000 }),
    (79.5, Mix { water: 700, indigo: 175_000 }),
    (88.0, Mix { water: 700, teal: 175_000 }),
  )
  var world = World(1)
  var expected = world.ledger.tally().basin
  expected.add(paint)
  hold_at(edit world, point(x, 10.0), 1)
  expect world.ledger.tally().basin == expected
}

test "each stamp gets a fresh sheet, on which it bleeds" {
  var world = World(1)
  for _ in 0..2 {
    (used, stamps) = (world.ledger.tally().paper, world.stamps())
    hold_at(edit world, world.sponge.body.center, 1)
    while world.stamps() == stamps { hold_at(edit world, paper.center, 1) }
    expect world.ledger.old_sheets == used

    fresh = world.ledger.patches.count(patch => patch.water > 0)
    for _ in 0..200 { world.step(none) }
    expect world.ledger.patches.count(patch => patch.water > 0) > fresh > 2000
  }
}

test "a sponge depends on its seed, and on nothing else" {
  expect World(4).ledger.pores == World(4).ledger.pores
  expect World(4).ledger.pores != World(5).ledger.pores
  expect World(4).ledger.dried == World(4).ledger.dried
  expect World(4).ledger.dried != World(5).ledger.dried
}

// ## The tap

test "a press on the tap's spout, handle or pipe is a refill, and one on the wall by it isn't" {
  (at, refills) = each(
    (point(98.0, 3.0), 0),
    (point(118.0, 25.0), 0),
    (point(128.0, 3.0), 0),
    (point(103.0, 23.0), 1),
    (point(113.0, 4.5), 1),
    (point(128.0, 14.0), 1),
  )
  var world = World(1)
  hold_at(edit world, at, 2)
  expect world.plumbing.refills == refills and world.plumbing.is_unplugged() == (refills == 1)
}

test "the tap is what's within two units of its brass, whether its handle is shut or turned" {
  set_time_limit(2m)
  var world = World(1)
  if each(false, true) {
    world.refill()
    while world.plumbing.handle_turn < 0.15 { world.step(none) }
  }

  brass = tap.brass_places(world.plumbing.handle_turn, 10, 140)
  for x in 120..=190 {
    for y in -15..=45 {
      at = point(F64(x), F64(y)) * 0.7
      gap = brass.map(place => (place - at).length()).min() else panic("there's no brass")
      expect if world.target_at(at) == :tap { gap < 2.15 } else { gap > 1.85 }
    }
  }
}

// Takes a step in which the sponge has to stay out of the tap, and no drop may move four units.
fn step_smoothly(edit world: World, pointer: Pointer?) {
  places = Map.of(world.water.drops, drop => (drop.serial, drop.at))
  world.step(pointer)
  expect not tap.overlaps(world.sponge.body)
  for drop in world.water.drops {
    if places.get(drop.serial) is some(was) { expect (drop.at - was).length() < 4.0 }
  }
}

test "a drop that's beside a fingertip doesn't jump as the sponge is thrown about by the tap" {
  set_time_limit(2m)
  var world = World(23), rng = random.new(23)
  for _ in 0..4 {
    to = point(50.0 + rng.float() * 80.0, rng.float() * 70.0)
    from = world.sponge.body.carry(point(rng.float() * 40.0 - 20.0, 0.0))
    if rng.chance(0.3) { world.refill() }
    (held_steps, free_steps) = (rng.between(10, 160), rng.between(1, 40))
    for k in 0..held_steps {
      step_smoothly(edit world, Pointer { at: if k == 0 { from } else { to }, is_pressed: true })
    }

    for _ in 0..free_steps { step_smoothly(edit world, none) }
  }
}

// Takes hold of the sponge, drags that part of it to a place in a second, and holds it for two
// more.
fn carry(edit world: World, along: F64, to: Point) {
  from = world.sponge.body.carry(point(along, 0.0))
  for k in 0..180 {
    step_smoothly(edit world, Pointer {
      at: from.mix(to, min(F64(k) / 60.0, 1.0)),
      is_pressed: true,
    })
  }
}

fn is_landing(drop: water.Drop, sponge: body.Body) -> Bool {
  (drop.at.x - tap.spout.x).abs() < 2.0
    and sponge.contact(drop.at + point(0.0, 0.5))?.outward.y.is_near(-1.0, 0.1) == true
}

// Holds the pointer still for a whole refill, which has to go as any other does. This returns the
// number of steps in which the stream was landing on the sponge.
fn refill_while_holding(edit world: World, at: Point) -> Int {
  var landings = 0
  deadline = world.time + 30.0
  world.refill()
  while world.plumbing.is_refilling() {
    step_smoothly(edit world, Pointer { at, is_pressed: true })
    expect world.time < deadline and world.water.drops.count(drop => drop.at.y < 22.0) <= 50
    if world.water.drops.any(drop => is_landing(drop, world.sponge.body)) { landings += 1 }
  }

  expect world.plumbing.refills == 1 and world.ledger.loose_water() >= 589_000
  landings
}

test "a sponge that's held at the tap stays out of it, and the stream lands on it and runs off" {
  set_time_limit(5m)
  at = point(100.0, each(25.0, 14.0, 33.0, 40.0, 48.0))
  var world = World(1)
  carry(edit world, 0.0, at)
  landings = refill_while_holding(edit world, at)
  expect at.y < 40.0 or landings > 240

  for _ in 0..240 { step_smoothly(edit world, none) }
  expect world.sponge.body.center.y > room.rim + 5.0
}

test "wherever it's held in the stream, and by whichever part, the water doesn't heap up" {
  set_time_limit(10m)
  along = each(-18.0, 18.0)
  middle = each(point(76.0, 34.0), point(80.0, 34.0), point(100.0, 14.0), point(100.0, 60.0))
  var world = World(2)
  carry(edit world, along, middle + point(along, 0.0))
  _ = refill_while_holding(edit world, middle + point(along, 0.0))
}

test "a refill ends in time, even if a wrung sponge drinks from the stream" {
  set_time_limit(5m)
  var world = World(1)
  world.toggle_plug()
  for _ in 0..3 {
    for along in wringing_places { manhandle(edit world, along, point(60.0 + along, 69.0), 70) }
  }

  expect world.ledger.tally().sponge.water < 70_000
  carry(edit world, 0.0, point(100.0, 64.0))
  _ = refill_while_holding(edit world, point(100.0, 64.0))
}

test "with the sponge out of the stream, the tap fills the basin in six seconds" {
  set_time_limit(5m)
  at = each(point(60.0, 70.0), point(73.0, 42.0), point(73.0, 25.0))
  var world = World(1), steps = 0
  carry(edit world, 0.0, at)
  world.refill()
  while world.plumbing.is_refilling() {
    hold_at(edit world, at, 1)
    if world.plumbing.stage == :filling { steps += 1 }
  }

  expect 345 < steps < 360
}

test "a dropper doesn't drip while the sponge covers its tip, and does once the sponge has fallen" {
  var world = World(1)
  carry(edit world, 0.0, point(68.0, 24.0))
  world.step(none)
  before = copy world.ledger.supplied
  hold_at(edit world, point(79.5, 6.0), 1)
  expect world.sponge.body.contact(point(79.5, droppers.tip)) is not none
  expect world.ledger.supplied == before

  for _ in 0..240 { world.step(none) }
  hold_at(edit world, point(79.5, 6.0), 1)
  expect world.ledger.supplied.indigo == before.indigo + 175_000
}

// ## Dried paint

test "the first sponge begins with 186,000 µL and 11,493,705 grains, of which 1,800,000 are dried" {
  world = World(1)
  tally = world.ledger.tally()
  expect (tally.sponge.water, tally.sponge.pigment()) == (186_000, 11_493_705)
  expect tally.supplied.pigment() == 11_493_705 and world.stain == 11_493_705
  expect world.ledger.dried_grains() == 1_800_000

  // The cutaway is drawn from the foam and these mixtures alone.
  var rng = random.new(1)
  foam = Foam(edit rng)
  expect world.sponge.foam.pores == foam.pores and world.ledger.pores == stain.fill(foam, edit rng)
}

// A sponge with clean water in every pore and both spots whole, in a basin of clean water.
pub fn rinsed_world(seed: Int) -> World {
  world = World(seed)
  clean = world.ledger.pores.map(mix => Mix { water: mix.water })
  var ledger = Ledger(clean, paper.patch_count, dried: world.ledger.dried), water = Water()
  water.fill_to(edit ledger, room.fill_line, at => world.sponge.body.contact(at))
  World { ..world, ledger, water }
}

test "a rinsed sponge prints a mark of its own pigment under each spot, and no paint elsewhere" {
  var world = rinsed_world(each(1..=3))
  dried = copy world.ledger.dried
  routine.perform(edit world, routine.stamp())
  expect world.ledger.patches.all(patch => patch.pigment() == 0)

  var printed = 0
  for spot in world.spots {
    var mark = Mix {}
    for k, patch in world.ledger.marks {
      at = paper.top_left + (point(F64(k % paper.columns), F64(k / paper.columns)) + 0.5) * 0.5
      places = spot.pores.map(pore => paper.center + world.sponge.foam.pores[pore].at)
      if places.any(place => (place - at).length() < 1.6) { mark.add(patch) }
    }

    whole = mix.total(spot.pores.map(pore => dried[pore]))
    for stuff in mix.Stuff.all {
      expect (Int(mark.amount_of(stuff)) - whole.amount_of(stuff) / 10).abs() <= 4
    }

    printed += mark.pigment()
  }

  expect world.ledger.tally().paper.pigment() == printed
}

test "five squeezes of a rinsed sponge's spot bring a cloud of its color into the basin" {
  set_time_limit(2m)
  var world = rinsed_world(1)
  spot = copy world.spots[each(0, 1)]
  paint = copy world.ledger.dried[spot.pores[0]]
  routine.perform(edit world, List.filled(5, Move.squeeze(spot.middle.x)))
  cloud = world.ledger.tally().basin
  expect cloud.pigment() > 175_000  // That's a dropper's drip.
  for stuff in [mix.Stuff.rose, :indigo, :teal] {
    expect (cloud.amount_of(stuff) > 0) == (paint.amount_of(stuff) > 0)
  }
}

// What one full squeeze frees in each spot. It leaves out the basin, to be quick.
fn freed_by(along: F64, world: World) -> List<Int> {
  var sponge = copy world.sponge, water = Water()
  var ledger = Ledger(world.ledger.pores, 0, dried: world.ledger.dried)
  for step in 1..=10 {
    goal = world.sponge.body.carry(point(along, 0.0))
    sponge.step(edit ledger, edit water, body.Grip { along, goal, squeeze: F64(step) / 10.0 }, 87.0)
  }

  world.spots.map(spot => 900_000 - spot.pores.sum(pore => ledger.dried[pore].pigment()))
}

test "on many more sponges, each spot has a key that frees 8 to 20% of it and none of the other" {
  set_time_limit(5m)
  for seed in 11..=300 {
    world = World(seed)
    freed = key_places.map(along => freed_by(along, world))
    for which in [0, 1] {
      best = freed.max_by(grains => grains[which]) else panic("there are five keys")
      expect 72_000 <= best[which] <= 180_000 and best[1 - which] == 0
    }
  }
}
