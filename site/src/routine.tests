import ./mix { Mix }
import ./world { World }

pub fn perform(edit world: World, moves: [Move]) {
  var routine = Routine(moves)
  while not routine.is_done() { world.step(routine.step(world.sponge.body, world.plumbing)) }
}

fn percent_left(world: World) -> F64 {
  tally = world.ledger.tally()
  F64(tally.sponge.pigment()) * 100.0 / F64(tally.supplied.pigment())
}

test "a rinse leaves about half of the wet paint, and lets no air into a sponge that's under water" {
  var world = World(1)
  perform(edit world, rinse())
  (tally, dried) = (world.ledger.tally(), world.ledger.dried_grains())
  percent = F64(tally.sponge.pigment() - dried) * 100.0 / F64(tally.supplied.pigment() - dried)
  expect 35.0 < percent < 55.0 and world.sponge.wetness() == 1.0
}

test "a corner that was clean takes paint back from its own dirty basin" {
  var world = World(1)
  perform(edit world, [:squeeze(17.0), :squeeze(17.0), :squeeze(17.0)])
  far_corner = copy world.ledger.pores[0]
  perform(edit world, stamp() + [Move.squeeze(-18.0), Move.squeeze(-18.0)])
  expect far_corner.indigo == 0 and world.ledger.pores[0].indigo > 0
}

test "wringing into the open drain leaves less paint than a refill by itself" {
  var wrung = World(1), unwrung = World(1)
  perform(edit wrung, wring_and_refill())
  perform(edit unwrung, [:click(tap.spout), :wait_for_tap])
  expect wrung.plumbing.refills == 1 and unwrung.plumbing.refills == 1
  expect percent_left(wrung) < 85.0 and percent_left(unwrung) > 97.0
}

test "a stamp takes paint from the sponge to the paper, and leaves the sponge in the basin" {
  var world = World(1)
  perform(edit world, stamp())
  tally = world.ledger.tally()
  expect tally.supplied.pigment() / 20 < tally.paper.pigment() < tally.supplied.pigment() / 6
  expect (world.sponge.body.center - middle_of_basin).length() < 6.0
}

// Grains for each microliter, in the pores that are in a knot or in those that aren't.
fn strength(world: World, is_in_knot: Bool) -> Int {
  var sum = Mix {}
  for k, pore in world.sponge.foam.pores {
    if (pore.firmness > 0.5) == is_in_knot { sum.add(world.ledger.pores[k]) }
  }

  sum.pigment() / sum.water
}

test "the knots hold on to their paint when the rest has been rinsed" {
  set_time_limit(2m)
  var world = World(1)
  perform(edit world, rinse() + wring_and_refill() + rinse())
  expect strength(world, true) > strength(world, false) * 3
}
