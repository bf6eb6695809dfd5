import ./body { Body }

// Places all over the brass, as far along the pipe as `right`.
pub fn brass_places(turn: F64, in_a_unit: Int, right: Int) -> List<Point> {
  var places = List<Point>()
  for x in 96 * in_a_unit..right * in_a_unit {
    for y in 0..30 * in_a_unit {
      at = point(F64(x), F64(y)) / F64(in_a_unit)
      if is_brass(at, turn) { places.push(at) }
    }
  }

  places
}

// The sponge is larger than the tap is thick, so it can't get in without crossing one of these.
const near_edges = brass_places(0.0, 3, 114).filter(at => not is_brass(at + point(-0.4, 0.4), 0.0))

pub fn overlaps(sponge: Body) -> Bool { near_edges.any(at => sponge.contact(at) is not none) }

expect overlaps(Body(point(74.5, 25.0))) and not overlaps(Body(point(73.5, 25.0)))
expect overlaps(Body(point(85.0, 35.5))) and not overlaps(Body(point(85.0, 36.5)))
