import ./body
import ./droppers { Dropper }
import ./fixtures { wringing_places }
import ./game { Game }
import ./world { Target, World }

// Whether one of the keys, in a game that has got as far as `start`, soon brings something about.
fn has_key(start: Game, is_done: fn(World) -> Bool) -> Bool {
  for command in commands {
    // These would cost the player a stamp, the record, the sponge or their work on it.
    if command.id is :stamp | :toggle_watching | :new_sponge | :try_again { continue }
    var game = copy start
    game.obey(command.id)
    for _ in 0..150 {
      game.step(none)
      if is_done(game.world) { return true }
    }
  }

  false
}

fn is_stirred(world: World) -> Bool {
  world.hand.presence < 0.01
    and world.plumbing.stage == :plugged
    and world.ledger.tally().basin.pigment() == 0
    and world.time > 1.0
    and world.water.drops.count(drop => drop.velocity.length() > 15.0) > 50
}

test "whatever a pointer can be pressed on, a key can work" {
  set_time_limit(5m)
  start = Game(1)
  expect match each(Target.all) {
    :sponge => has_key(start, world => world.sponge.body.share_below(world.level) == 0.0)
    :tap => has_key(start, world => world.plumbing.refills == 1)
    :plug => has_key(start, world => world.plumbing.stage == :unplugged)
    :dropper => Dropper.all.all(dropper => {
      has_key(start, world => world.droppers.last == dropper and world.droppers.seconds_since < 1.0)
    })
    :nothing => has_key(start, is_stirred)
  }
}

test "a key can push a floating sponge under" {
  set_time_limit(5m)
  var game = Game(1)
  game.obey(:toggle_plug)
  for _ in 0..2 {
    for along in wringing_places { game.obey(:squeeze(along)) }
    for _ in 0..660 { game.step(none) }
  }

  game.obey(:refill)
  for _ in 0..780 { game.step(none) }
  expect game.world.sponge.body.share_below(game.world.level) < 0.95
  expect has_key(game, world => world.sponge.body.center.y - body.half_height > world.level + 4.0)
}
