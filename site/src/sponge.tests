import ./stain

// A sponge in a basin that's filled to `level`, held with its middle at `height`.
type Bench { sponge: Sponge, ledger: Ledger, water: Water, height: F64, level: F64 }

fn Bench.new(height: F64, level: F64) -> Bench {
  var rng = random.new(3)
  foam = Foam(edit rng)
  sponge = Sponge(foam, point(60.0, height))
  var ledger = Ledger(stain.fill(foam, edit rng), 0), water = Water()
  water.fill_to(edit ledger, level, at => sponge.body.contact(at))
  Bench { sponge, ledger, water, height, level }
}

// Takes half a second to press, and then holds on. A squeeze of 0.0 lets the sponge recover.
fn Bench.hold(edit self, along: F64, squeeze: F64, steps: Int) {
  for step in 0..steps {
    grip = Grip {
      along,
      goal: point(60.0 + along, @height),
      squeeze: squeeze * min(F64(step) / 30.0, 1.0),
    }

    @water.step(edit @ledger, false, at => @sponge.body.contact(at))
    @sponge.step(edit @ledger, edit @water, grip, @level)
  }
}

fn Bench.held(self) -> Mix { @ledger.tally().sponge }

// The pigment in the pores that lie between two places along the sponge.
fn Bench.paint_between(self, from: F64, to: F64) -> Int {
  var paint = 0
  for k, pore in @sponge.foam.pores {
    if from <= pore.at.x <= to { paint += @ledger.pores[k].pigment() }
  }

  paint
}

test "a sponge that's left alone under water keeps its paint to itself" {
  var bench = Bench(68.0, 50.0)
  before = copy bench.ledger.pores
  bench.hold(0.0, 0.0, 120)
  expect bench.ledger.pores == before
}

test "a squeeze drives out water and paint, and the sponge fills up again under water" {
  var bench = Bench(68.0, 50.0)
  full = bench.held()
  bench.hold(0.0, 1.0, 50)
  expect full.water * 65 / 100 < bench.held().water < full.water * 85 / 100
  expect bench.ledger.tally().basin.pigment() > full.pigment() / 20

  bench.hold(0.0, 0.0, 150)
  expect (bench.held().water - full.water).abs() < full.water / 50
  expect bench.sponge.wetness() > 0.99
  expect bench.held().pigment() < full.pigment()
}

test "a sponge that's released in the air draws air, and none of the water below it" {
  var bench = Bench(25.0, 70.0)
  bench.hold(0.0, 1.0, 200)
  wrung = bench.held()

  // A puddle is left in the dent, and that does touch the sponge.
  var puddle = 0
  for k, drop in bench.water.drops {
    if drop.at.y < 40.0 { puddle += bench.ledger.drops[k].water }
  }

  bench.hold(0.0, 0.0, 150)
  expect bench.held().water <= wrung.water + puddle
  expect 0.6 < bench.sponge.wetness() < 0.8
}

test "squeezing one end over and over never flushes the other" {
  var bench = Bench(68.0, 50.0)
  (near, far) = (bench.paint_between(-25.0, -8.0), bench.paint_between(8.0, 25.0))
  for _ in 0..6 {
    bench.hold(-16.0, 1.0, 45)
    bench.hold(-16.0, 0.0, 70)
  }

  expect bench.paint_between(-25.0, -8.0) < near / 2
  expect bench.paint_between(8.0, 25.0) > far * 9 / 10
}

test "however it's squeezed, no pore is left holding much more than its room" (along: i8) {
  var bench = Bench(25.0, 87.0)
  bench.hold(F64(along) / 6.0, 1.0, 45)
  for k, chamber in bench.sponge.chambers {
    expect bench.sponge.surplus_in(k, bench.ledger.pores[k]).abs() < 15.0 and chamber.air >= 0.0
  }
}

test "air that was drawn in comes out under water as bubbles, which rise and pop" {
  var bench = Bench(25.0, 60.0)
  bench.hold(0.0, 1.0, 120)
  bench.hold(0.0, 0.0, 120)
  airy = bench.sponge.wetness()
  (bench.height, bench.level) = (69.0, 51.0)
  bench.hold(0.0, 0.0, 150)
  bench.hold(0.0, 1.0, 30)
  expect bench.sponge.bubbles.size > 10

  bench.hold(0.0, 0.0, 150)
  expect bench.sponge.wetness() > airy + 0.1
  expect bench.sponge.bubbles.all(bubble => bubble.at.y > 44.0)
}

fn Bench.air(self) -> F64 { @sponge.chambers.sum(chamber => chamber.air) }

test "a sponge that's wrung out still dents and passes air, and drinks when it's sunk" {
  set_time_limit(2m)
  var bench = Bench(25.0, 60.0)
  for k in 0..25 {
    bench.hold(F64(k % 5 - 2) * 8.5, 1.0, 60)
    bench.hold(0.0, 0.0, 70)
  }

  expect bench.sponge.is_wrung
  (water, air) = (bench.held().water, bench.air())
  bench.hold(0.0, 1.0, 60)
  expect bench.sponge.body.stretch_at(point(4.0, 0.0)) < 0.5 and bench.air() < air * 0.7
  bench.hold(0.0, 0.0, 150)
  expect bench.air() > air * 0.98 and (bench.held().water - water).abs() < drop_volume

  (bench.height, bench.level) = (69.0, 51.0)
  bench.hold(0.0, 0.0, 300)
  expect bench.held().water > water * 5 / 4
}

test "a stamp puts one pore's paint on the paper under that pore, and nowhere else" {
  var rng = random.new(3)
  var sponge = Sponge(Foam(edit rng), paper.center)
  painted = 2 * lattice.columns + 17  // This is in the upper right.
  mixes =
    List.filled_by(pore_count, k => Mix { water: 700, rose: if k == painted { 7000 } else { 0 } })
  var ledger = Ledger(mixes, paper.patch_count)
  sponge.stamp(edit ledger)

  expect ledger.tally().paper.rose > 0
  for k, patch in ledger.patches {
    at = paper.top_left + point(F64(k % paper.columns) + 0.5, F64(k / paper.columns) + 0.5) * 0.5
    expect patch.rose == 0 or (at - paper.center - point(13.8, -5.9)).length() < 1.6
  }
}
