import ./fixtures { key_places, opening_figures }
import ./panel
import ./plumbing { Stage }
import ./room { Point, point }
import ./spots { Spot }
import ./tap

// ## Playing a game, and reading it

fn run(edit game: Game, seconds: Int) {
  for _ in 0..seconds * 60 { game.step(none) }
}

fn finish_routine(edit game: Game) {
  while not game.routine.is_done() { game.step(none) }
}

fn hold_at(edit game: Game, at: Point, steps: Int) {
  for _ in 0..steps { game.step(Pointer { at, is_pressed: true }) }
}

fn squeeze(edit game: Game, along: F64, times: Int) {
  for _ in 0..times {
    game.obey(:squeeze(along))
    finish_routine(edit game)
  }
}

fn stamp(edit game: Game) {
  game.obey(:stamp)
  finish_routine(edit game)
}

fn refill(edit game: Game) {
  game.obey(:refill)
  while game.world.plumbing.is_refilling() { game.step(none) }
}

// Presses the keys 1 to 5 in turn, and leaves each squeeze to finish. This returns the least water
// that the sponge held at any step.
fn do_rounds(edit game: Game, rounds: Int) -> Int {
  var least = sponge_water(game)
  for _ in 0..rounds {
    for along in key_places {
      game.obey(:squeeze(along))
      while not game.routine.is_done() {
        game.step(none)
        least = min(least, sponge_water(game))
      }
    }
  }

  least
}

// Six rounds in the basin, and three more over the open drain.
fn rinse_and_wring(edit game: Game) {
  _ = do_rounds(edit game, 6)
  game.obey(:toggle_plug)
  _ = do_rounds(edit game, 3)
}

fn play_in_one_refill(edit game: Game) {
  rinse_and_wring(edit game)
  refill(edit game)
  rinse_and_wring(edit game)
  stamp(edit game)
}

fn rinse_in_two_refills(edit game: Game) {
  (rinse, change) = (routine.rinse() + routine.rinse(), routine.wring_and_refill())
  game.routine = Routine(routine.knead(game.world.spots) + rinse + change + rinse + change + rinse)
  finish_routine(edit game)
}

fn sponge_water(game: Game) -> Int { game.world.ledger.pores.sum(mix => mix.water) }

fn grains_in_basin(game: Game) -> Int { game.report().tally.basin.pigment() }

fn figures(game: Game) -> List<(Int, Int)> {
  tally = game.report().tally
  mixes = [tally.sponge, tally.basin, tally.drain, tally.paper, tally.supplied]
  mixes.map(mix => (Int(mix.water), Int(mix.pigment())))
}

// ## Rinsing and wringing

// How many of the pores outside the knots have left paint on the paper, out of each hundred.
fn percent_printed(world: World) -> Int {
  soft = world.sponge.foam.pores.filter(pore => pore.firmness == 0.0)
  printed = soft.count(pore => {
    paper.patches_under(paper.center + pore.at, 0.5).any(k => world.ledger.patches[k].pigment() > 0)
  })

  printed * 100 / soft.size
}

test "a wrung sponge keeps a third of its water, prints across its face, and drinks again" {
  set_time_limit(5m)
  var game = Game(1)
  expect sponge_water(game) == 186_000
  game.obey(:toggle_plug)
  expect do_rounds(edit game, 20) >= 62_000
  expect sponge_water(game) < 65_000

  stamp(edit game)
  expect game.report().verdict?.headline() == "Not clean yet."
  expect game.report().fewest_refills is none
  expect percent_printed(game.world) > 90

  // The paper has taken it under a third, and so it has no more to give.
  stamped = sponge_water(game)
  expect stamped < 62_000
  expect do_rounds(edit game, 5) == stamped

  refill(edit game)
  _ = do_rounds(edit game, 2)
  expect sponge_water(game) > 93_000
}

test "one basin isn't enough, however well the sponge is wrung afterward" {
  set_time_limit(5m)
  var game = Game(1)
  _ = do_rounds(edit game, 6)
  game.obey(:toggle_plug)
  _ = do_rounds(edit game, 6)
  stamp(edit game)
  expect game.report().verdict is some(verdict) and not verdict.is_clean()
  expect game.report().fewest_refills is none
}

test "patient rinsing and wringing clean the sponge in one refill" {
  set_time_limit(5m)
  var game = Game(1)
  play_in_one_refill(edit game)
  expect game.report().verdict is some(verdict)
    and verdict.headline() == "Masterful."
    and verdict.refills == 1
  expect game.report().fewest_refills == 1
}

// The player looks for the next key for `hesitation` steps.
fn press_key(edit game: Game, key: Str, hesitation: Int) {
  command = panel.commands.first_where(command => command.keys == key) else panic("no such key")
  for _ in 0..hesitation { game.step(none) }
  game.obey(command.id)
}

test "the game that README.md gives ends clean, at any pace, and even after the demonstration began" {
  set_time_limit(10m)
  (seed, reading_seconds, hesitation) = each((1, 2, 8), (1, 40, 30), (2, 20, 90))
  var game = Game(seed)
  run(edit game, reading_seconds)
  press_key(edit game, "t", hesitation)
  for last_key in ["r", "r", "s"] {
    for round in 1..=5 {
      if round == 5 { press_key(edit game, "p", hesitation) }
      for key in ["1", "2", "3", "4", "5"] { press_key(edit game, key, hesitation) }
      finish_routine(edit game)
    }

    press_key(edit game, last_key, hesitation)
    while game.report().is_refilling { game.step(none) }
  }

  finish_routine(edit game)
  expect game.report().verdict?.headline() == "Clean!" and game.report().fewest_refills == 2
}

// ## Dried paint

fn key_for(spot: Spot) -> F64 {
  key_places.min_by(along => (along - spot.middle.x).abs()) else panic("there are five keys")
}

fn dried_in(spot: Spot, game: Game) -> Int {
  spot.pores.sum(pore => game.world.ledger.dried[pore].pigment())
}

test "stirring, a dropper, the tap and a minute's soaking free no dried paint" {
  set_time_limit(3m)
  var game = Game(1)
  for order in [Order.stir, :drip(:rose), :refill] { game.obey(order) }
  run(edit game, 60)
  expect game.report().refills == 1 and not game.world.hand.has_held
  expect game.world.ledger.dried == World(1).ledger.dried
  expect game.report().tally.supplied.pigment() == 11_668_705
}

test "a spot's key frees 8 to 20% of it at first and 80% in twenty, and none of the other spot" {
  set_time_limit(10m)
  var game = Game(each(1..=10))
  which = each(0, 1)
  (spot, other) = (copy game.world.spots[which], copy game.world.spots[1 - which])
  squeeze(edit game, key_for(spot), 1)
  expect 72_000 <= 900_000 - dried_in(spot, game) <= 180_000

  squeeze(edit game, key_for(spot), 19)
  expect dried_in(spot, game) <= 180_000 and dried_in(other, game) == 900_000
}

test "a wrung sponge can be kneaded too" {
  set_time_limit(3m)
  var game = Game(1)
  game.obey(:toggle_plug)
  _ = do_rounds(edit game, 4)
  expect sponge_water(game) < 65_000
  for spot in copy game.world.spots {
    had = dried_in(spot, game)
    squeeze(edit game, key_for(spot), 1)
    expect had * 80 / 100 <= dried_in(spot, game) <= had * 92 / 100
  }
}

test "holding still over a spot frees some in three seconds, and none in the next twenty" {
  set_time_limit(3m)
  var game = Game(1)
  at = game.world.sponge.body.place(game.world.spots[each(0, 1)].middle)
  hold_at(edit game, at, 3 * 60)
  dried = game.world.ledger.dried_grains()
  hold_at(edit game, at, 20 * 60)
  expect game.world.ledger.dried_grains() == dried < 1_800_000
}

test "a first stamp names the dried paint, and takes a tenth of it" {
  var game = Game(1)
  crusted = game.world.ledger.dried.count(paint => paint.pigment() > 0)
  stamp(edit game)
  verdict = game.report().verdict else panic("there's no verdict")
  expect verdict.headline() == "Not clean yet."
  expect verdict.detail()
    .ends_with("Dried paint alone is 15.7%, so knead where the print is darkest.")
  expect (Int(game.world.ledger.dried_grains()) - 1_620_000).abs() * 2 <= crusted
}

test "pressing only the middle doesn't clean the sponge" {
  set_time_limit(5m)
  var game = Game(1)
  for basin in 0..2 {
    if basin > 0 { refill(edit game) }
    squeeze(edit game, 0.0, 45)
    game.obey(:toggle_plug)
    squeeze(edit game, 0.0, 8)
  }

  stamp(edit game)
  expect game.report().verdict is some(verdict)
    and not verdict.is_clean()
    and verdict.detail().contains("Dried paint alone is 15.7%")
  expect game.report().refills == 1 and game.report().fewest_refills is none
}

test "a player who kneads both spots is masterful by the keys alone, in under five minutes" {
  set_time_limit(10m)
  var game = Game(each(1..=3))
  for spot in copy game.world.spots { squeeze(edit game, key_for(spot), 10) }
  play_in_one_refill(edit game)
  expect game.report().verdict?.headline() == "Masterful." and game.world.time < 300.0
  expect game.report().fewest_refills == 1
}

// ## Stamping by hand

// It takes two thirds of a second.
fn drag(edit game: Game, from: Point, to: Point) {
  for step in 0..=40 { hold_at(edit game, from.mix(to, F64(step) / 40.0), 1) }
}

// A fresh game in which the sponge was taken at `x`, dragged, and has been held for five seconds.
fn held_game(x: F64, to: Point) -> Game {
  var game = Game(1)
  drag(edit game, point(x, 71.0), to)
  hold_at(edit game, to, 5 * 60)
  game
}

test "a sponge that's held on the paper is stamped and not wrung, wherever the pointer is" {
  set_time_limit(2m)
  (x, to) = each(
    (78.0, point(34.0, 21.5)),
    (70.0, point(34.0, 21.5)),
    (40.0, point(14.0, 21.5)),
    (60.0, point(24.0, 21.5)),
    (60.0, point(14.0, 21.5)),
    (60.0, point(34.0, 8.0)),
  )
  game = held_game(x, to)
  expect game.report().stamps == 1 and grains_in_basin(game) < 100_000
}

test "a sponge that's held beside the paper or below it is wrung and not stamped" {
  set_time_limit(2m)
  game = held_game(60.0, each(point(50.0, 21.5), point(60.0, 34.0), point(34.0, 40.0)))
  expect game.report().stamps == 0 and grains_in_basin(game) > 1_000_000
}

test "a stamp isn't counted if it's pulled away or let go just before it lands" {
  away = each(
    Pointer { at: room.point(80.0, 30.0), is_pressed: true },
    Pointer { at: paper.center, is_pressed: false },
  )
  var game = Game(1)
  game.step(Pointer { at: game.world.sponge.body.center, is_pressed: true })
  while game.world.hand.flatness() < 0.95 {
    game.step(Pointer { at: paper.center, is_pressed: true })
  }

  for _ in 0..120 { game.step(away) }
  expect game.report().stamps == 0 and game.report().tally.paper.water == 0
}

test "a stamp that's held on the paper is counted once" {
  var game = Game(1)
  game.step(Pointer { at: game.world.sponge.body.center, is_pressed: true })
  for _ in 0..600 { game.step(Pointer { at: paper.center, is_pressed: true }) }
  expect game.report().stamps == 1
}

test "a tremble after the stamp has landed doesn't stamp again" {
  set_time_limit(2m)
  (x, at, tremble) = each(
    (68.75, point(34.0, 21.5), point(33.5, 21.5)),
    (60.0, point(34.0, 30.0), point(34.0, 30.5)),
  )
  var game = held_game(x, at)
  for _ in 0..2 {
    hold_at(edit game, tremble, 3)
    hold_at(edit game, at, 90)
  }

  expect game.report().stamps == 1
}

test "a key doesn't make a sponge that's held on the paper stamp again" {
  var game = Game(1)
  hold_at(edit game, game.world.sponge.body.center, 1)
  while game.report().stamps == 0 { hold_at(edit game, paper.center, 1) }
  game.obey(:stamp)
  hold_at(edit game, paper.center, 120)
  expect game.report().stamps == 1
}

test "one hold stamps again only after the sponge has been carried off the sheet" {
  set_time_limit(2m)
  var game = held_game(60.0, paper.center)
  for (away, stamps) in [(point(46.0, 21.5), 1), (point(60.0, 68.0), 2)] {
    drag(edit game, paper.center, away)
    drag(edit game, away, paper.center)
    hold_at(edit game, paper.center, 5 * 60)
    expect game.report().stamps == stamps
  }
}

test "a squeeze key squeezes a sponge that has just been let go at the paper" {
  set_time_limit(2m)
  var game = held_game(60.0, paper.center)
  game.step(Pointer { at: paper.center, is_pressed: false })
  game.obey(:squeeze(key_places[each(0, 2, 4)]))
  run(edit game, 5)
  expect grains_in_basin(game) > 300_000 and game.report().stamps == 1
}

// ## Records

test "a player's clean stamp sets a record, which a dirty one and a new sponge leave alone" {
  set_time_limit(3m)
  var game = Game(1)
  game.obey(:stamp)
  finish_routine(edit game)
  expect game.report().verdict?.tenths_of_a_percent() == 1000
  expect game.report().fewest_refills is none

  // This rinses for longer than the demonstration does, and so needs a refill less.
  rinse = routine.rinse() + routine.rinse()
  refill = routine.wring_and_refill()
  knead = routine.knead(game.world.spots)
  game.routine =
    Routine(knead + rinse + refill + rinse + refill + routine.rinse() + routine.stamp())
  finish_routine(edit game)
  expect game.report().fewest_refills == 2
  game.obey(:new_sponge)
  expect game.report().refills == 0 and game.report().fewest_refills == 2
}

test "a clean third stamp sets a record, and a clean fourth one doesn't" {
  set_time_limit(5m)
  (stamps_first, best) = each((2, some(2)), (3, none))
  var game = Game(1)
  for _ in 0..stamps_first { stamp(edit game) }
  rinse_in_two_refills(edit game)
  stamp(edit game)
  expect game.report().verdict is some(verdict)
    and verdict.headline() == "Clean!"
    and verdict.refills == 2
  expect game.report().fewest_refills == best
  expect game.report().verdict?.detail().ends_with("no record.") == (best is none)
}

test "stamping alone is never masterful, and sets no record" {
  set_time_limit(10m)
  var game = Game(1)
  for _ in 0..40 {
    stamp(edit game)
    expect game.report().verdict is some(verdict) and verdict.headline() != "Masterful."
  }

  expect game.report().stamps == 40 and game.report().fewest_refills is none
  expect game.report().verdict is some(verdict)
    and verdict.headline() == "Clean!"
    and verdict.detail().ends_with("It took 40 stamps, so it's no record.")
}

test "a new sponge can set a record, after one that the demonstration helped with" {
  set_time_limit(5m)
  var game = Game(1)
  run(edit game, 11)
  game.obey(:squeeze(0.0))
  expect game.report().was_helped and not game.report().is_watching

  game.obey(:new_sponge)
  expect not game.report().was_helped and game.report().stamps == 0
  rinse_in_two_refills(edit game)
  stamp(edit game)
  expect game.report().stamps == 1 and game.report().fewest_refills == 2
}

// ## Orders in a row

test "a key that's held down queues only a few squeezes" {
  var game = Game(1)
  for _ in 0..100 { game.obey(:squeeze(0.0)) }
  expect game.routine.moves_left() == 5
}

test "a stamp that's ordered behind a round of squeezes is made after them" {
  var game = Game(1)
  for along in key_places { game.obey(:squeeze(along)) }
  stamp(edit game)
  expect game.report().verdict is some(verdict) and verdict.tenths_of_a_percent() < 800
}

type Key = one | two | three | four | five | s

test "whatever is waiting already, an order is left waiting too, and the wait stays short" (
  keys: List<Key>,
) {
  var game = Game(1)
  for key in keys {
    along = F64(Int(key) * 8 - 16)
    game.obey(if key == :s { :stamp } else { :squeeze(along) })
    expect game.routine.will_make(if key == :s { routine.stamp()[0] } else { :squeeze(along) })
    expect game.routine.moves_left() <= 12
  }
}

test "each order for a drip gives one, even straight after another" {
  var game = Game(1)
  for dropper in [Dropper.rose, :rose, :teal] { game.obey(:drip(dropper)) }
  finish_routine(edit game)
  basin = game.report().tally.basin
  expect (basin.rose, basin.indigo, basin.teal) == (350_000, 0, 175_000)
}

test "Stamp lands straight after the sponge has been pushed down hard and let go" {
  var game = Game(1)
  hold_at(edit game, point(66.0, 70.0), 1)
  hold_at(edit game, point(66.0, 90.0), 80)
  game.step(none)
  stamp(edit game)
  expect game.report().stamps == 1
}

// ## The tap and the plug

test "a key doesn't turn a press that was dragged over the tap into a refill" {
  var game = Game(1)
  hold_at(edit game, point(100.0, 60.0), 2)
  hold_at(edit game, tap.spout, 2)
  game.obey(each(Order.squeeze(0.0), :stamp, :toggle_watching, :new_sponge, :try_again))
  hold_at(edit game, tap.spout, 2)
  expect game.report().refills == 0

  game.step(none)
  hold_at(edit game, tap.spout, 1)
  expect game.report().refills == 1
}

test "the hand's moves never press the tap, even with the sponge right up against it" {
  set_time_limit(5m)
  order = each(panel.commands.map(command => command.id).filter(id => not id.moves().is_empty()))
  var game = Game(1)
  hold_at(edit game, point(60.0, 70.0), 1)
  hold_at(edit game, point(70.0, 14.0), 100)
  hold_at(edit game, point(100.0, 20.0), 60)
  game.step(none)
  game.obey(order)
  finish_routine(edit game)
  expect game.report().refills == 0
}

test "the hand's moves never pull the plug, even with the sponge lying right over it" {
  set_time_limit(5m)
  var game = Game(1)
  for command in panel.commands.filter(command => not command.id.moves().is_empty()) {
    game.obey(command.id)
    while not game.routine.is_done() {
      game.step(none)
      expect not game.report().is_unplugged
    }
  }
}

// ## The demonstration

test "the demonstration starts by itself, and a press takes over from it" {
  var game = Game(1)
  for _ in 0..9 * 60 - 1 { game.step(none) }
  expect not game.report().is_watching
  run(edit game, 1)
  expect game.report().is_watching and game.world.hand.grip() is not none

  game.step(Pointer { at: room.point(103.0, 20.0), is_pressed: true })
  expect game.report().refills == 1
  run(edit game, 10)
  expect not game.report().is_watching and game.world.hand.grip() is none
}

test "the demonstration fills an empty basin before it begins" {
  var game = Game(1)
  game.obey(:toggle_plug)
  run(edit game, 6)
  game.obey(:toggle_plug)
  game.obey(:toggle_watching)
  run(edit game, 7)
  expect game.report().refills == 1 and game.report().tally.basin.water > 500_000
}

test "the demonstration cleans the sponge in three refills, sets no record, and goes on to another" {
  set_time_limit(5m)
  seed = each(1..=3)
  var game = Game(seed)
  game.obey(:toggle_watching)
  while game.report().stamps == 0 { game.step(none) }
  halfway = game.world.ledger.dried_grains()
  while game.report().refills == 1 { game.step(none) }
  expect game.world.ledger.dried_grains() < halfway / 5

  finish_routine(edit game)
  expect game.report().verdict is some(verdict) and verdict.is_clean() and verdict.refills == 3
  expect game.report().fewest_refills is none and game.report().was_stamp_helped

  run(edit game, 1)
  expect game.report().is_watching and game.report().verdict is none and game.world.seed == seed + 1
}

test "a demonstration that can't get the hand doesn't cost the try its record" {
  var game = Game(1)
  game.obey(:toggle_plug)
  hold_at(edit game, point(60.0, 70.0), 2)
  game.obey(:toggle_watching)
  hold_at(edit game, point(60.0, 70.0), 2)
  expect not game.report().was_helped and game.report().refills == 0
}

// ## Trying again

test "trying again brings back the opening figures, and a minute later nothing has happened" {
  set_time_limit(3m)
  var game = Game(1)
  for order in [Order.drip(:rose), :stir, :toggle_plug] {
    game.obey(order)
    finish_routine(edit game)
  }

  run(edit game, 10)
  expect figures(game)[2].1 > 0 and figures(game)[4].1 == 11_668_705
  game.obey(:try_again)
  expect figures(game) == opening_figures and not game.report().is_unplugged

  run(edit game, 60)
  expect figures(game) == opening_figures and not game.report().was_helped
}

test "after three stamps, the first stamp of another try is the very first print again" {
  set_time_limit(3m)
  var game = Game(1)
  stamp(edit game)
  first = copy game
  for _ in 0..2 { stamp(edit game) }
  game.obey(:try_again)
  expect game.report() == Game(1).report() and game.world.paper.age is none

  stamp(edit game)
  expect game.report() == first.report() and game.world.ledger == first.world.ledger
}

test "tries don't change which sponge comes next" {
  set_time_limit(3m)
  var game = Game(1)
  for _ in 0..2 { game.obey(:new_sponge) }
  expect figures(game)[0] == (179_791, 10_900_200)

  for _ in 0..3 { stamp(edit game) }
  for _ in 0..2 {
    game.obey(:try_again)
    expect figures(game)[0] == (179_791, 10_900_200)
  }

  game.obey(:new_sponge)
  expect figures(game)[0] == (180_020, 11_127_064)
}

test "trying again keeps the best, and the same play ends with the same verdict and table" {
  set_time_limit(10m)
  var game = Game(1)
  play_in_one_refill(edit game)
  first = game.report()
  expect first.verdict?.headline() == "Masterful." and first.fewest_refills == 1

  game.obey(:try_again)
  expect game.report().refills == 0 and game.report().fewest_refills == 1
  play_in_one_refill(edit game)
  expect game.report() == first
}

test "trying again stops the demonstration, and the new try can set a record" {
  set_time_limit(10m)
  var game = Game(1)
  game.obey(:toggle_watching)
  while game.report().stamps == 0 { game.step(none) }
  game.obey(:try_again)
  expect game.report() == Game(1).report() and figures(game) == opening_figures
  expect game.routine.is_done() and game.world.hand.grip() is none

  play_in_one_refill(edit game)
  expect game.report().fewest_refills == 1 and not game.report().was_stamp_helped
}

test "trying again keeps the sponge that the demonstration has gone on to" {
  set_time_limit(5m)
  var game = Game(1)
  while game.world.seed == 1 or game.world.hand.grip() is none { game.step(none) }
  run(edit game, 1)
  game.obey(:try_again)
  expect figures(game)[0] == (181_319, 10_941_055)

  run(edit game, 10)
  expect not game.report().is_watching and not game.world.hand.has_held
}

test "trying again drops the waiting orders, and stops a refill whether it's emptying or filling" {
  set_time_limit(2m)
  (seconds, stage) = each((1, Stage.emptying), (7, :filling))
  var game = Game(1)
  game.obey(:refill)
  run(edit game, seconds)
  expect game.world.plumbing.stage == stage

  for order in [Order.squeeze(0.0), :drip(:teal), :stamp, :try_again, :try_again] {
    game.obey(order)
  }

  run(edit game, 5)
  expect game.report() == Game(1).report() and not game.world.hand.has_held
}

test "a press that's held through Try again does nothing to the new try" {
  var game = Game(1)
  at = game.world.sponge.body.center
  hold_at(edit game, at, 30)
  for _ in 0..2 { game.obey(:try_again) }
  hold_at(edit game, at, 60)
  expect game.report() == Game(1).report() and not game.world.hand.has_held
}

// ## Asking first

fn squeezed_game() -> Game {
  var game = Game(1)
  game.obey(:squeeze(0.0))
  finish_routine(edit game)
  game
}

fn has_lost_nothing(game: Game) -> Bool { game.world.seed == 1 and not game.report().was_helped }

test "a question can be answered for four seconds, and after that is only asked again" {
  (order, loss) =
    each((Order.new_sponge, Loss.sponge), (:try_again, :work), (:toggle_watching, :record))
  (steps, is_in_time) = each((0, true), (239, true), (241, false))
  var game = squeezed_game()
  game.obey(order)
  for _ in 0..steps { game.step(none) }
  expect has_lost_nothing(game) and game.world.hand.has_held
  expect (game.report().question == loss) == is_in_time

  game.obey(order)
  is_lost = match loss {
    :sponge => game.world.seed == 2
    :work => figures(game) == opening_figures
    :record => game.report().was_helped
  }

  expect is_lost == is_in_time and (game.report().question is none) == is_in_time
  expect is_in_time or has_lost_nothing(game)
}

test "Try again doesn't answer another order's question, and they don't answer its" {
  other = each(Order.new_sponge, :toggle_watching)
  var game = squeezed_game()
  for order in [other, :try_again, other] {
    game.obey(order)
    expect game.report().question == order.loss()
    expect has_lost_nothing(game) and game.world.hand.has_held
  }
}

test "a sponge is at stake once it has been held or refilled, and not for anything else" {
  set_time_limit(2m)
  command = each(panel.commands.filter(command => command.id.loss() is none))
  var game = Game(1)
  game.obey(command.id)
  run(edit game, 1)
  game.obey(:new_sponge)
  expect has_lost_nothing(game) == (command.id is :squeeze(_) | :lift | :dunk | :stamp | :refill)
}

test "one click on the sponge or the tap puts it at stake, and one elsewhere doesn't" {
  (at, is_at_stake) = each(
    (point(60.0, 70.0), true),
    (tap.spout, true),
    (point(60.0, 86.5), false),
    (point(79.5, 6.0), false),
    (point(12.0, 65.0), false),
  )
  var game = Game(1)
  hold_at(edit game, at, 1)
  run(edit game, 1)
  game.obey(:toggle_watching)
  expect has_lost_nothing(game) == is_at_stake
}

test "a sponge is at stake after two dirty stamps, and not after a third" {
  set_time_limit(2m)
  var game = Game(1)
  for stamps in 1..=3 {
    stamp(edit game)
    game.obey(:new_sponge)
    expect has_lost_nothing(game) == (stamps < 3)
  }
}

test "a clean stamp ends the stake, until a dirty one follows it" {
  set_time_limit(5m)
  var game = squeezed_game()
  rinse_in_two_refills(edit game)
  stamp(edit game)
  expect game.report().verdict?.is_clean() == true and game.report().stamps == 1
  var replaced = copy game
  replaced.obey(:new_sponge)
  expect replaced.world.seed == 2

  hold_at(edit game, point(71.0, 10.0), 600)
  game.step(none)
  _ = do_rounds(edit game, 2)
  stamp(edit game)
  expect game.report().verdict?.is_clean() == false and game.report().stamps == 2
  game.obey(:new_sponge)
  expect has_lost_nothing(game)
}

test "waiting orders go on under a question, and their presses don't withdraw it" {
  var game = squeezed_game()
  game.obey(:squeeze(8.0))
  game.obey(:drip(:teal))
  game.obey(:new_sponge)
  supplied = game.report().tally.supplied.teal
  finish_routine(edit game)
  expect game.report().tally.supplied.teal == supplied + 175_000
  expect game.report().question == :sponge
}

test "a new press withdraws a question, and one that was already down doesn't" {
  var game = Game(1)
  hold_at(edit game, point(60.0, 70.0), 5)
  game.obey(:new_sponge)
  hold_at(edit game, point(60.0, 70.0), 5)
  game.step(Pointer { at: point(20.0, 20.0), is_pressed: false })
  expect game.report().question == :sponge

  hold_at(edit game, point(20.0, 20.0), 1)
  expect game.report().question is none
}

test "Watch doesn't even ask while the pointer is down" {
  var game = Game(1)
  hold_at(edit game, point(60.0, 70.0), 5)
  game.obey(:toggle_watching)
  expect game.report().question is none

  game.step(none)
  game.obey(:toggle_watching)
  expect game.report().question == :record and has_lost_nothing(game)
}
