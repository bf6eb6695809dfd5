import ./lattice

const lifted_sponge = Body(point(60.0, 20.0))

type Sink { plumbing: Plumbing = Plumbing(), ledger: Ledger, water: Water = Water() }

// A basin that's a third full unless it's told otherwise, with one drop of paint in it.
fn Sink.new(level: F64 = 77.0) -> Sink {
  var sink = Sink { ledger: Ledger(List.filled(lattice.pore_count, Mix {}), 0) }
  sink.water.fill_to(edit sink.ledger, level, _ => none)
  sink.water.supply(edit sink.ledger, point(55.0, 76.0), Point.zero(), Mix {
    water: 100,
    rose: 5000,
  })

  sink
}

fn Sink.run(edit self, steps: Int) {
  for _ in 0..steps {
    @plumbing.step(lifted_sponge, edit @ledger, edit @water)
    @water.step(edit @ledger, @plumbing.is_unplugged(), _ => none)
  }
}

test "a refill trades the dirty water for one basinful of clean, and is counted once" {
  var sink = Sink()
  sink.plumbing.refill()
  sink.run(30)
  sink.plumbing.refill()
  sink.plumbing.toggle_plug()
  sink.run(570)

  tally = sink.ledger.tally()
  expect sink.plumbing.stage == :plugged and sink.plumbing.refills == 1
  expect basinful <= tally.basin.water < basinful + 2200
  expect tally.drain.rose == 5000 and tally.basin.pigment() == 0
}

test "pulling the plug empties the basin, and brings no water and no refill" {
  var sink = Sink()
  sink.plumbing.toggle_plug()
  sink.run(240)
  sink.plumbing.toggle_plug()
  sink.run(10)
  expect sink.ledger.tally().basin == Mix {}
  expect sink.plumbing.stage == :plugged and sink.plumbing.refills == 0
}

test "the tap waits until the basin is empty, however full it was" {
  var sink = Sink(level: 52.0)
  expect sink.ledger.loose_water() > 700_000
  sink.plumbing.refill()
  while sink.plumbing.stage != :filling { sink.run(1) }
  expect sink.ledger.loose_water() < 1000
}
