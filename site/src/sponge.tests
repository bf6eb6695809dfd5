import ./stain

// A sponge in a basin that's filled to `level`, held with its middle at `height`.
type Bench { sponge: Sponge, ledger: Ledger, water: Water, height: F64, level: F64 }

fn Bench.new(height: F64, level: F64) -> Bench {
  var rng = random.new(3)
  foam = Foam(edit rng)
  sponge = Sponge(foam, point(60.0, height))
  var ledger = Ledger(stain.fill(foam, edit rng), 0), water = Water()
  water.fill_to(edit ledger, level, at => sponge.body.contact(at))
  Bench { sponge, ledger, water, height, level }
}

// Takes half a second to press, and then holds on. A squeeze of 0.0 lets the sponge recover.
fn Bench.hold(edit self, along: F64, squeeze: F64, steps: Int) {
  for step in 0..steps {
    grip = Grip {
      along,
      goal: point(60.0 + along, @height),
      squeeze: squeeze * min(F64(step) / 30.0, 1.0),
    }

    @water.step(edit @ledger, false, at => @sponge.body.contact(at))
    @sponge.step(edit @ledger, edit @water, grip, @level)
  }
}

fn Bench.held(self) -> Mix { @ledger.tally().sponge }

// The pigment in the pores that lie between two places along the sponge.
fn Bench.paint_between(self, from: F64, to: F64) -> Int {
  var paint = 0
  for k, pore in @sponge.foam.pores {
    if from <= pore.at.x <= to { paint += @ledger.pores[k].pigment() }
  }

  paint
}

test "a sponge that's left alone under water keeps its paint to itself" {
  var bench = Bench(68.0, 50.0)
  before = copy bench.ledger.pores
  bench.hold(0.0, 0.0, 120)
  expect bench.ledger.pores == before
}

test "a squeeze drives out water and paint, and the sponge fills up again under water" {
  var bench = Bench(68.0, 50.0)
  full = bench.held()
  bench.hold(0.0, 1.0, 50)
  expect full.water * 65 / 100 < bench.held().water < full.water * 85 / 100
  expect bench.ledger.tally().basin.pigment() > full.pigment() / 20

  bench.hold(0.0, 0.0, 150)
  expect (bench.held().water - full.water).abs() < full.water / 50
  expect bench.sponge.wetness() > 0.99
  expect bench.held().pigment() < full.pigment()
}

test "a sponge that's released in the air draws air, and none of the water below it" {
  var bench = Bench(25.0, 70.0)
  bench.hold(0.0, 1.0, 200)
  wrung = bench.held()

  // A puddle is left in the dent, and that does touch the sponge.
  var puddle = 0
  for k, drop in bench.water.drops {
    if drop.at.y < 40.0 { puddle += bench.ledger.drops[k].water }
  }

  bench.hold(0.0, 0.0, 150)
  expect bench.held().water <= wrung.water + puddle
  expect 0.6 < bench.sponge.wetness() < 0.8
}

test "squeezing one end over and over never flushes the other" {
  var bench = Bench(68.0, 50.0)
  (near, far) = (bench.paint_between(-25.0, -8.0), bench.paint_between(8.0, 25.0))
  for _ in 0..6 {
    bench.hold(-16.0, 1.0, 45)
    bench.hold(-16.0, 0.0, 70)
  }

  expect bench.paint_between(-25.0, -8.0) < near / 2
  expect bench.paint_between(8.0, 25.0) > far * 9 / 10
}

test "however it's squeezed, no pore is left holding much more than its room" (along: i8) {
  var bench = Bench(25.0, 87.0)
  bench.hold(F64(along) / 6.0, 1.0, 45)
  for k, chamber in bench.sponge.chambers {
    expect bench.sponge.surplus_in(k, bench.ledger.pores[k]).abs() < 15.0 and chamber.air >= 0.0
  }
}

test "air that was drawn in comes out under water as bubbles, which rise and pop" {
  var bench = Bench(25.0, 60.0)
  bench.hold(0.0, 1.0, 120)
  bench.hold(0.0, 0.0, 120)
  airy = bench.sponge.wetness()
  (bench.height, bench.level) = (69.0, 51.0)
  bench.hold(0.0, 0.0, 150)
  bench.hold(0.0, 1.0, 30)
  expect bench.sponge.bubbles.size > 10

  bench.hold(0.0, 0.0, 150)
  expect bench.sponge.wetness() > airy + 0.1
  expect bench.sponge.bubbles.all(bubble => bubble.at.y > 44.0)
}

// How far a place is from the nearest of some others, or a long way if there are none.
fn distance_to(places: [Point], at: Point) -> F64 {
  places.map(place => (place - at).length()).min() else 99.0
}

// This goes by where the pores are drawn, and knows nothing of their mouths.
test "whatever the sponge drinks or gives out is beside a pore on its skin" {
  set_time_limit(2m)
  var bench = Bench(25.0, 60.0), drunk = 0, given = 0
  for step in 0..600 {
    // It's wrung in the air, dipped to its middle, squeezed there and sunk.
    height = if step < 200 { 25.0 } else if step < 480 { 56.0 } else { 69.0 }
    along = F64(step / 100 % 3 - 1) * 15.0
    squeeze = if step % 100 < 45 { min(F64(step % 100) / 30.0, 1.0) } else { 0.0 }
    bench.water.step(edit bench.ledger, false, at => bench.sponge.body.contact(at))
    before = copy bench.ledger.drops
    grip = Grip { along, goal: point(60.0 + along, height), squeeze }
    bench.sponge.step(edit bench.ledger, edit bench.water, grip, 55.0)

    skin = List
      .filled_by(pore_count, k => k)
      .filter(lattice.is_on_skin)
      .map(k => bench.sponge.body.place(bench.sponge.foam.pores[k].at))
    for k, drop in bench.water.drops {
      if k >= before.size {
        given += 1
        expect distance_to(skin, drop.at) < 3.8
      } else if bench.ledger.drops[k] != before[k] {
        drunk += 1
        expect distance_to(skin, drop.at) < 4.5 and bench.ledger.drops[k].water < before[k].water
      }
    }
  }

  expect drunk > 1000 and given > 500
}

test "a pore that has air in it slowly soaks up a drop at its mouth, and no other" {
  var bench = Bench(25.0, 87.0)
  mouth = copy bench.sponge.foam.mouths[each(5, 22, 23, 55)]
  at = point(60.0, 25.0) + mouth.at
  for distance in [-6.0, 6.0, 2.1, 1.9] {
    place = at + mouth.outward * distance
    bench.water.supply(edit bench.ledger, place, Point.zero(), Mix { water: 100, teal: 100 })
  }

  bench.sponge.chambers[mouth.pore].air = 50.0
  bench.sponge.soak(mouth, [0, 1, 2, 3], edit bench.ledger, bench.water.drops)
  expect bench.ledger.drops.map(mix => mix.water) == [100, 100, 100, 97]
  expect bench.sponge.chambers[mouth.pore].air == 47.0
}

// A mouth on the underside of a sponge in an empty basin, whose pore is drawing in 50 microliters.
fn Bench.suck(edit self, level: F64) -> PoreId {
  mouth = copy @sponge.foam.mouths[50]
  @sponge.pressure[mouth.pore] = -50.0
  @sponge.breathe(mouth, 1.0, level, edit @ledger, edit @water)
  mouth.pore
}

test "a swelling pore draws water if any touches it, and otherwise air, unless it's deep under" {
  (distance, level, water, air) =
    each((1.9, 87.0, 50, 0.0), (2.1, 87.0, 0, 50.0), (2.1, 35.0, 0, 50.0), (2.1, 31.0, 0, 0.0))
  var bench = Bench(25.0, 87.0)
  at = point(60.0, 25.0) + bench.sponge.foam.mouths[50].at + point(0.6, 0.8) * distance
  bench.water.supply(edit bench.ledger, at, Point.zero(), Mix { water: 100 })
  full = bench.held().water
  pore = bench.suck(level)
  expect bench.held().water == full + water

  // A pore in the air may drip too, which lets in as much air as it starts to give out.
  chamber = bench.sponge.chambers[pore]
  expect (chamber.air - chamber.welling).is_near(air, 0.001)
}

test "a swelling pore draws water from a drop that has just been pushed within its reach" {
  var bench = Bench(25.0, 87.0)
  mouth = point(60.0, 25.0) + bench.sponge.foam.mouths[50].at
  bench.water.supply(edit bench.ledger, mouth + point(0.0, 2.6), Point.zero(), Mix { water: 100 })
  push = room.Contact { depth: 0.8, outward: point(0.0, -1.0), velocity: Point.zero() }
  bench.water.step(edit bench.ledger, false, at => if at.y > mouth.y + 2.0 { push } else { none })
  expect (bench.water.drops[0].at - mouth).length() < touch.reach

  full = bench.held().water
  _ = bench.suck(87.0)
  expect bench.held().water == full + 50
}

test "a drop comes out at its own pore's mouth, however the sponge is tipped and dented" {
  var bench = Bench(25.0, 87.0)
  bench.hold(each(-18.0, 12.0), 1.0, 25)
  open = bench.sponge.foam.mouths.filter(mouth => not bench.sponge.is_covered(mouth))
  for mouth in copy open {
    first = bench.water.drops.size
    bench.sponge.pressure[mouth.pore] = 150.0
    bench.sponge.breathe(mouth, 1.0, 87.0, edit bench.ledger, edit bench.water)
    expect bench.water.drops.size > first
    for drop in bench.water.drops[first..] {
      way = drop.at - bench.sponge.body.place(mouth.at)
      expect way.length() < 1.7 and way.dot(mouth.outward) > 0.0
    }
  }
}

test "a full sponge that's held in the air drips a little, and its lower rows stay the wetter" {
  var bench = Bench(25.0, 87.0)
  full = bench.held().water
  bench.hold(0.0, 0.0, 600)
  expect full * 85 / 100 < bench.held().water < full * 95 / 100
  air_in = List.filled_by(pore_count, pore => bench.sponge.airiness(pore))
  expect air_in[..44].sum() > air_in[198..].sum() * 1.3
}

test "air takes the place of what a stamp takes" {
  var rng = random.new(3)
  var sponge = Sponge(Foam(edit rng), paper.center)
  var ledger = Ledger(stain.fill(sponge.foam, edit rng), paper.patch_count)
  sponge.stamp(edit ledger)
  for pore, mix in ledger.pores {
    expect sponge.chambers[pore].air > 0.0 and sponge.surplus_in(pore, mix).abs() <= 0.5
  }
}

test "the mouths under the fingers are shut, and the rest are open" {
  var bench = Bench(25.0, 87.0)
  along = each(-18.0, 3.0)
  expect not bench.sponge.foam.mouths.any(mouth => bench.sponge.is_covered(mouth))
  bench.hold(along, 1.0, 40)
  for mouth in bench.sponge.foam.mouths {
    (distance, is_on_end) = ((mouth.at.x - along).abs(), mouth.outward.y == 0.0)
    if distance < 8.5 and not is_on_end { expect bench.sponge.is_covered(mouth) }
    if distance > 10.0 or is_on_end { expect not bench.sponge.is_covered(mouth) }
  }
}

fn Bench.air(self) -> F64 { @sponge.chambers.sum(chamber => chamber.air) }

test "a sponge that's wrung out still dents and passes air, and drinks when it's sunk" {
  set_time_limit(2m)
  var bench = Bench(25.0, 60.0)
  for k in 0..25 {
    bench.hold(F64(k % 5 - 2) * 8.5, 1.0, 60)
    bench.hold(0.0, 0.0, 70)
  }

  expect bench.sponge.is_wrung
  (water, air) = (bench.held().water, bench.air())
  bench.hold(0.0, 1.0, 60)
  expect bench.sponge.body.stretch_at(point(4.0, 0.0)) < 0.5 and bench.air() < air * 0.7
  bench.hold(0.0, 0.0, 150)
  expect bench.air() > air * 0.98 and (bench.held().water - water).abs() < drop_volume

  (bench.height, bench.level) = (69.0, 51.0)
  bench.hold(0.0, 0.0, 300)
  expect bench.held().water > water * 5 / 4
}

test "a stamp puts one pore's paint on the paper under that pore, and nowhere else" {
  var rng = random.new(3)
  var sponge = Sponge(Foam(edit rng), paper.center)

  // These are in the upper right, two corners and the middle.
  (row, column, place) = each(
    (2, 17, point(13.8, -5.9)),
    (0, 0, point(-23.65, -9.8)),
    (10, 21, point(22.55, 9.8)),
    (5, 10, point(-0.55, 0.0)),
  )
  painted = row * lattice.columns + column
  mixes =
    List.filled_by(pore_count, k => Mix { water: 700, rose: if k == painted { 7000 } else { 0 } })
  var ledger = Ledger(mixes, paper.patch_count)
  sponge.stamp(edit ledger)

  expect ledger.tally().paper.rose > 0
  for k, patch in ledger.patches {
    at = paper.top_left + point(F64(k % paper.columns) + 0.5, F64(k / paper.columns) + 0.5) * 0.5
    expect patch.rose == 0 or (at - paper.center - place).length() < 1.6
  }
}

// ## Dried paint

// A sponge with clean water in every pore, and teal dried in every one too.
fn crusted_bench(height: F64, level: F64) -> Bench {
  var bench = Bench(height, level), water = Water()
  clean = bench.ledger.pores.map(mix => Mix { water: mix.water })
  var ledger =
    Ledger(clean, paper.patch_count, dried: List.filled(pore_count, Mix { teal: 100_006 }))
  water.fill_to(edit ledger, level, at => bench.sponge.body.contact(at))
  Bench { ..bench, ledger, water }
}

test "dried paint comes loose only in a wet pore that's under 70% of its room and closing" {
  set_time_limit(2m)
  (height, level) = each((68.0, 50.0), (25.0, 87.0))
  var bench = crusted_bench(height, level), kneaded = 0
  for step in 0..600 {
    (before, chambers) = (copy bench.ledger, copy bench.sponge.chambers)
    along = F64(step / 200 - 1) * 15.0
    squeeze = if step % 200 < 120 { min(F64(step % 200) / 40.0, 1.0) } else { 0.0 }
    grip = Grip { along, goal: point(60.0 + along, height), squeeze }
    bench.sponge.step(edit bench.ledger, edit bench.water, grip, level)
    for k, pore in bench.sponge.foam.pores {
      (had, has) = (chambers[k].room / pore.room, bench.sponge.chambers[k].room / pore.room)
      freed = Int(before.dried[k].teal) - bench.ledger.dried[k].teal
      if before.pores[k].water == 0 or has >= 0.7 or has >= had {
        expect freed == 0
      } else if has < 0.699 and has < had - 0.001 {
        expect freed > 0
        kneaded += 1
      }
    }

    bench.water.step(edit bench.ledger, false, at => bench.sponge.body.contact(at))
  }

  expect kneaded > 1000
}

test "a light squeeze drives water through the sponge, and frees nothing" {
  var bench = crusted_bench(68.0, 50.0)
  full = bench.held()
  bench.hold(0.0, 0.2, 60)
  expect bench.held().water < full.water * 97 / 100
  expect bench.ledger.dried_grains() == full.teal
}

test "neither kneading nor a stamp takes dried paint from a pore that has no water" {
  var bench = crusted_bench(paper.center.y, 87.0)
  bench.sponge = Sponge(bench.sponge.foam, paper.center)
  (dry, wet) = (50, 51)
  bench.ledger.seep(dry, dry - 1, 10_000)
  bench.ledger.seep(wet, wet + 1, bench.ledger.pores[wet].water - 1)
  bench.sponge.stamp(edit bench.ledger)
  for k, paint in bench.ledger.dried {
    expect paint.teal == if k == dry { 100_006 } else { 90_005 }
  }

  for pore in [dry, wet] {
    had = replace(edit bench.sponge.chambers[pore].room, bench.sponge.foam.pores[pore].room / 2.0)
    bench.sponge.knead(pore, had, edit bench.ledger)
  }

  expect bench.ledger.dried[dry].teal == 100_006 and bench.ledger.dried[wet].teal < 80_000
}
