import ../lattice
import ../routine { Move }
import ../world { World }

// How bright the print looks where a pore lay, from 0.0 to 1.0.
fn brightness(world: World) -> List<F32> {
  patches = buffer_of(world.paper, world.ledger.patches)
  marks = buffer_of(world.paper, world.ledger.marks)
  world.sponge.foam.pores.map(pore => {
    light = print(pore.at.to_f32(), 0.5, patches, marks, 5)
    light.r * 0.21 + light.g * 0.72 + light.b * 0.07
  })
}

// Whether each spot, on the whole, is darker than the darkest place that's outside them both.
fn are_spots_darkest(world: World) -> Bool {
  places = brightness(world)
  wash =
    List.filled_by(places.size, pore => pore).filter(pore => world.ledger.dried[pore] == Mix {})
  world.spots.all(spot => {
    average = spot.pores.sum(pore => places[pore]) / F32(spot.pores.size)
    wash.all(pore => average < places[pore])
  })
}

test "the spots are the darkest part of the print, whatever their pigments, fresh or rinsed and wrung" {
  set_time_limit(5m)
  var world = World(each(1..=8))
  routine.perform(edit world, routine.stamp())
  expect are_spots_darkest(world)

  routine.perform(edit world, routine.rinse())
  world.toggle_plug()
  routine.perform(edit world, routine.rinse() + routine.stamp())
  expect are_spots_darkest(world)
}

test "dried paint shows on a patch that took no water" {
  var ledger = Ledger(
    List.filled(lattice.pore_count, Mix { water: 1 }),
    paper.patch_count,
    dried: List.filled(lattice.pore_count, Mix { rose: 100_000 }),
  )
  var sheet = Paper()
  sheet.begin_print(edit ledger)
  ledger.rub_off(0, paper.patches_under(paper.center, 0.75))
  (patches, marks) = (buffer_of(sheet, ledger.patches), buffer_of(sheet, ledger.marks))
  expect print(vec2(0, 0), 0.5, patches, marks, 5).g < 0.05
  expect print(vec2(2, 0), 0.5, patches, marks, 5) == white
}
