import ./lattice

type Basin { water: Water, ledger: Ledger }

fn basin_filled_to(level: F64) -> Basin {
  var basin = Basin { water: Water(), ledger: Ledger(List.filled(lattice.pore_count, Mix {}), 0) }
  basin.water.fill_to(edit basin.ledger, level, _ => none)
  basin
}

fn Basin.run(edit self, steps: Int, is_unplugged: Bool = false) {
  for _ in 0..steps { @water.step(edit @ledger, is_unplugged, _ => none) }
}

fn Basin.level(self) -> F64 { @water.drops.map(drop => drop.at.y).sorted_by(y => y)[50] }

test "still water keeps its level, and stays calm" {
  var basin = basin_filled_to(67.0)
  basin.run(180)
  expect basin.level().is_near(67.3, 0.7)
  expect basin.water.drops.all(drop => drop.velocity.length() < 8.0)
  expect basin.ledger.drain == Mix {}
}

test "all of the water goes down an open plughole" {
  var basin = basin_filled_to(67.0)
  basin.run(300, is_unplugged: true)
  expect basin.water.drops.is_empty() and basin.ledger.drops.is_empty()
  expect basin.ledger.drain == basin.ledger.supplied
}

test "something that's pushed into the water makes it rise by as much" {
  var basin = basin_filled_to(67.0)
  for k in 0..240 {
    center = point(40.0, min(55.0 + F64(k) * 0.3, 76.0))
    basin.water.step(edit basin.ledger, false, at => {
      depth = 10.0 - (at - center).length()
      velocity = point(0.0, if center.y < 76.0 { 18.0 } else { 0.0 })
      if depth > 0.0 {
        Contact { depth, outward: (at - center).normalize_or_zero(), velocity }
      } else {
        none
      }
    })
  }

  // The ball covers 314 square units, and the basin is 108 wide.
  expect basin.level().is_near(67.3 - 2.9, 1.0)
}

test "paint sinks, and spreads only into the water that it passes" {
  var basin = basin_filled_to(67.0)
  for k in 0..20 {
    at = point(20.0 + F64(k % 4) * 0.7, 66.0 - F64(k / 4) * 0.7)
    basin.water.supply(edit basin.ledger, at, Point.zero(), Mix { water: 100, teal: 30_000 })
  }

  basin.run(150)
  var painted = List<Point>()
  for k, drop in basin.water.drops {
    if basin.ledger.drops[k].teal > 0 { painted.push(drop.at) }
  }

  expect painted.size > 40 and painted.all(at => at.x < 50.0) and painted.any(at => at.y > 78.0)
}

test "a drop keeps to its own path, even while others go down the drain" {
  var basin = basin_filled_to(77.0)
  for _ in 0..120 {
    places = Map.of(basin.water.drops, drop => (drop.serial, drop.at))
    basin.run(1, is_unplugged: true)
    expect basin.water.drops.map(drop => drop.serial) == basin.ledger.serials
    for drop in basin.water.drops {
      expect places.get(drop.serial) is some(was) and (drop.at - was).length() < 3.5
    }
  }

  expect basin.ledger.drain.water > basin.ledger.loose_water()
}

test "two drops trade if they're near, in any direction, and not if they're a little farther" {
  way = each(point(1.0, 0.0), point(0.0, -1.0), point(-0.6, 0.8))
  (distance, traded) = each((1.39, 57), (1.41, 0))
  var basin = basin_filled_to(room.floor)
  at = point(30.0, 60.0)
  basin.water.supply(edit basin.ledger, at, Point.zero(), Mix { water: 100, teal: 1000 })
  basin.water.supply(edit basin.ledger, at + way * distance, Point.zero(), Mix { water: 100 })
  basin.water.trade(edit basin.ledger, 1, 0)
  expect basin.ledger.drops
    == [Mix { water: 100, teal: 1000 - traded }, Mix { water: 100, teal: traded }]
}

test "the drops near a place are found, with the nearest first" {
  var basin = basin_filled_to(77.0)
  basin.run(40, is_unplugged: true)
  for x in 0..108 {
    at = point(6.3 + F64(x), 78.0 + F64(x % 7) * 1.4)
    distances = basin.water.drops.map(drop => (drop.at - at).length())
    found = basin.water.near(at, 2.0)
    expect found.map(k => distances[k]) == found.map(k => distances[k]).sorted_by(d => d)
    for k, distance in distances {
      if distance <= 2.0 { expect found.count(other => other == k) == 1 }
      if distance > 2.0 { expect not found.has(k) }
    }
  }
}

test "the drain gets just the drops that were at the plughole" {
  var basin = basin_filled_to(77.0)
  for _ in 0..120 {
    before = copy basin
    basin.run(1, is_unplugged: true)
    left = Set.of(basin.ledger.serials)
    var gone = Mix {}
    for k, drop in before.water.drops {
      if left.has(drop.serial) { continue }
      gone.add(before.ledger.drops[k])
      expect before.ledger.drops[k] == Mix {} or (50.0 < drop.at.x < 70.0 and drop.at.y > 85.0)
    }

    expect basin.ledger.drain.water == before.ledger.drain.water + gone.water
  }

  expect basin.ledger.drain.water > 100_000
}

test "however fast a drop is and however deep in something, it comes out without a jump" (
  velocity: (i16, i16),
  surface: i8,
  turn: u8,
) {
  var basin = basin_filled_to(room.floor)
  start = point(60.0, 50.0)
  speed = point(F64(velocity.0), F64(velocity.1))
  basin.water.supply(edit basin.ledger, start, speed, Mix { water: drop_volume })
  outward = point(F64(turn).cos(), F64(turn).sin())
  for step in 0..5 {
    was = copy basin.water.drops[0].at
    basin.water.step(edit basin.ledger, false, at => {
      depth = F64(surface) / 10.0 - (at - start).dot(outward)
      if depth > 0.0 { Contact { depth, outward, velocity: Point.zero() } } else { none }
    })

    at = basin.water.drops[0].at
    expect (at - was).length() < 4.0
    if step == 4 {
      expect (at - start).dot(outward) > F64(surface) / 10.0 - 0.01
    }
  }
}
