fn run(edit game: Game, seconds: Int) {
  for _ in 0..seconds * 60 { game.step(none) }
}

fn finish_routine(edit game: Game) {
  while not game.routine.is_done() { game.step(none) }
}

test "the demonstration starts by itself, and a press takes over from it" {
  var game = Game(1)
  run(edit game, 8)
  expect not game.report().is_watching
  run(edit game, 2)
  expect game.report().is_watching and game.world.hand.grip() is not none

  game.step(Pointer { at: room.point(103.0, 20.0), is_pressed: true })
  expect game.report().refills == 1
  run(edit game, 10)
  expect not game.report().is_watching and game.world.hand.grip() is none
}

test "the demonstration cleans the sponge in three refills, sets no record, and goes on to another" {
  set_time_limit(3m)
  var game = Game(1)
  game.obey(:toggle_watching)
  finish_routine(edit game)
  expect game.report().verdict is some(verdict) and verdict.is_clean() and verdict.refills == 3
  expect game.report().fewest_refills is none

  run(edit game, 1)
  expect game.report().is_watching and game.report().verdict is none and game.seed == 2
}

test "a player's clean stamp sets a record, which a dirty one and a new sponge leave alone" {
  set_time_limit(3m)
  var game = Game(1)
  game.obey(:stamp)
  finish_routine(edit game)
  expect game.report().verdict?.tenths_of_a_percent() == 1000
  expect game.report().fewest_refills is none

  // This rinses for longer than the demonstration does, and so needs a refill less.
  rinse = routine.rinse() + routine.rinse()
  refill = routine.wring_and_refill()
  game.routine = Routine(rinse + refill + rinse + refill + routine.rinse() + routine.stamp())
  finish_routine(edit game)
  expect game.report().fewest_refills == 2
  game.obey(:new_sponge)
  expect game.report().refills == 0 and game.report().fewest_refills == 2
}

test "a key that's held down queues only a few squeezes" {
  var game = Game(1)
  for _ in 0..100 { game.obey(:squeeze(0.0)) }
  expect game.routine.moves_left() == 5
}

test "the demonstration fills an empty basin before it begins" {
  var game = Game(1)
  game.obey(:toggle_plug)
  run(edit game, 6)
  game.obey(:toggle_plug)
  game.obey(:toggle_watching)
  run(edit game, 7)
  expect game.report().refills == 1 and game.report().tally.basin.water > 500_000
}
