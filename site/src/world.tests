import ./mix { Mix }

// Grabs the sponge, throws it to a place anywhere in or near the room, holds it there and lets go.
fn manhandle(edit world: World, along: F64, to: Point, held_steps: Int) {
  world.step(Pointer { at: world.sponge.body.carry(point(along, 0.0)), is_pressed: true })
  for _ in 0..held_steps { world.step(Pointer { at: to, is_pressed: true }) }
  for _ in 0..40 { world.step(none) }
}

test "however roughly it's handled, a plugged basin keeps its water and the sponge stays sound" {
  set_time_limit(3m)
  seed = each(0..6)
  var world = World(seed), rng = random.new(seed)
  supplied = copy world.ledger.supplied
  for _ in 0..8 {
    to = point(rng.float() * 160.0 - 20.0, rng.float() * 140.0 - 20.0)
    manhandle(edit world, rng.float() * 40.0 - 20.0, to, rng.between(10, 160))
    expect world.ledger.drain == Mix {} and world.ledger.supplied == supplied
    expect world.water.drops.size == world.ledger.drops.size
    expect world.water.drops.all(
      drop => room.left < drop.at.x < room.right and drop.at.y < room.floor
    )
    for k, chamber in world.sponge.chambers {
      expect 0.0 <= chamber.air and F64(world.ledger.pores[k].water) < chamber.room + 200.0
    }
  }
}

test "however roughly it's wrung, a sponge gets down to a third, and every pore is left damp" {
  set_time_limit(3m)
  seed = each(0..6)
  var world = World(seed), rng = random.new(seed)
  start = world.ledger.tally().sponge.water
  world.plumbing.toggle_plug()
  for _ in 0..40 {
    to = point(rng.float() * 160.0 - 20.0, rng.float() * 140.0 - 20.0)
    along = rng.float() * 40.0 - 20.0
    if paper.is_in_reach(to - point(along, 0.0)) { continue }
    manhandle(edit world, along, to, rng.between(10, 160))
    expect 3 * world.ledger.tally().sponge.water >= start
    for k, chamber in world.sponge.chambers {
      expect 0.0 <= chamber.air and F64(world.ledger.pores[k].water) < chamber.room + 200.0
    }
  }

  // Air that rushes in can sweep a pore dry for a moment, until its neighbors wet it again.
  for _ in 0..120 { world.step(none) }
  expect world.ledger.tally().sponge.water < start * 35 / 100
  for k, pore in world.sponge.foam.pores {
    expect F64(world.ledger.pores[k].water) > pore.room * 0.15
  }
}

test "a dropper drips its own paint for as long as it's held, until the basin is nearly full" {
  set_time_limit(2m)
  var world = World(1)
  before = copy world.ledger.supplied
  for _ in 0..20 {
    world.step(Pointer { at: point(88.0, 10.0), is_pressed: true })
  }

  expect world.ledger.tally().basin.teal == 2 * 7 * 25_000
  expect world.ledger.supplied
    == Mix { ..before, water: before.water + 1400, teal: before.teal + 350_000 }

  for _ in 0..1500 {
    world.step(Pointer { at: point(71.0, 10.0), is_pressed: true })
  }

  expect 640_000 <= world.ledger.loose_water() < 641_000 and world.level > room.rim + 3.0
}

// The sum of the sideways speeds of the drops around a place.
fn stream_near(world: World, at: Point) -> F64 {
  var sum = 0.0
  for k in world.water.near(at, 3.0) { sum += world.water.drops[k].velocity.x }
  sum
}

test "dragging through the water stirs it, and hovering doesn't" {
  var stirred = World(1), hovered = World(1)
  for k in 0..20 {
    at = point(10.0 + F64(k) * 0.6, 65.0)
    stirred.step(Pointer { at, is_pressed: true })
    hovered.step(Pointer { at, is_pressed: false })
  }

  expect stream_near(stirred, point(21.0, 65.0)) > 500.0
  expect stream_near(hovered, point(21.0, 65.0)).abs() < 50.0
}

test "the water that's lifted on top of the sponge soon runs off" {
  var world = World(1)
  world.step(Pointer { at: point(60.0, 70.0), is_pressed: true })
  for k in 0..240 {
    world.step(Pointer { at: point(60.0 + F64(k % 2) * 2.0, 25.0), is_pressed: true })
  }

  expect world.water.drops.count(drop => drop.at.y < 16.0) < 20
}

test "a refill sends no wave over either rim" {
  var world = World(1)
  world.plumbing.refill()
  for _ in 0..840 {
    world.step(none)
    above = world.water.drops.filter(drop => drop.at.y < room.rim)
    expect above.count(drop => drop.at.x < 15.0 or drop.at.x > 108.0) < 10
  }

  expect not world.plumbing.is_refilling()
}
