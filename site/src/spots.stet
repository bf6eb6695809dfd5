// Where a sponge's paint has dried. Only the paper shows that, and only kneading frees it.
import random { Rng }
import ./foam { Foam }
import ./lattice { PoreId, are_neighbors, is_on_skin, pore_count }
import ./mix { Mix }
import ./room { Point }

const grains = 900_000

const paints: List<Mix> = [Mix { rose: grains }, Mix { indigo: grains }, Mix { teal: grains }]

// No one squeeze reaches two spots whose middles are this far apart along the sponge.
const least_gap = 24.0

// A spot's pores are all this near to one of them, so that one squeeze does reach them all.
const radius = 4.5

const fewest_pores = 5
const most_pores = 9

// `middle` is the average of its pores' places at rest.
pub type Spot { pub readonly pores: List<Size>, pub readonly middle: Point }
  claim 5 <= @pores.size <= 9
  claim every pore in @pores { pore < pore_count and not is_on_skin(pore) }

// Picks two spots for a sponge.
pub fn choose(foam: Foam, edit rng: Rng) -> List<Spot> {
  claim result.size == 2 and (result[0].middle.x - result[1].middle.x).abs() >= 24.0

  var spots = List<Spot>()
  for heart in 0..pore_count {
    if spot_around(heart, rng.between(fewest_pores, most_pores), foam) is some(spot) {
      spots.push(spot)
    }
  }

  rng.shuffle(edit spots)
  for first in spots {
    for second in spots {
      if (first.middle.x - second.middle.x).abs() >= least_gap { return [first, second] }
    }
  }

  panic("a knot can't reach both the top rows and the bottom ones, so each end has room for a spot")
}

// Fingers can't knead a knot, so paint that dried there would be out of reach.
fn can_dry_in(pore: PoreId, foam: Foam) -> Bool {
  not is_on_skin(pore) and foam.pores[pore].firmness == 0.0
}

// Grows a clump of up to `wanted` pores, nearest first. It's none if there's no room for one here.
fn spot_around(heart: PoreId, wanted: Int, foam: Foam) -> Spot? {
  proved require fewest_pores <= wanted <= most_pores

  if not can_dry_in(heart, foam) { return none }
  distances = foam.pores.map(pore => (pore.at - foam.pores[heart].at).length())
  near = List.filled_by(pore_count, pore => pore).filter(pore => distances[pore] < radius)
  var pores: List<Size> = [heart]
  for pore in near.sorted_by(pore => distances[pore])[1..] {
    if pores.size < wanted
        and can_dry_in(pore, foam)
        and pores.any(had => are_neighbors(had, pore)) {
      pores.push(pore)
    }
  }

  if pores.size < fewest_pores { return none }
  var sum = Point.zero()
  for pore in pores { sum += foam.pores[pore].at }
  Spot { middle: sum / F64(pores.size), pores }
}

// The dried paint in each pore, with a different pigment in each spot.
pub fn paint(spots: [Spot], edit rng: Rng) -> List<Mix> {
  claim every mix in result { mix.water == 0 }

  var dried = List.filled(pore_count, Mix {})
  for k, paint in rng.sample(paints, spots.size) { mix.spread(paint, spots[k].pores, edit dried) }
  dried
}
