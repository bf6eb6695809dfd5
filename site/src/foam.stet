// The shape of one sponge's foam: how large its pores are, and how freely they're joined.
import random { Rng }
import ./body { half_height, half_width }
import ./lattice { PoreId, Throat, columns, is_on_skin, pore_count, rows }
import ./room { Point, point }

// The distance from one pore to the next, across and down.
pub const pitch = point(2.0 * half_width / (F64(columns) + 0.5), 2.0 * half_height / F64(rows))

// An average pore holds this many microliters.
const usual_room = 740.0

// `at` is its place at rest, and `room` is what it holds there. `firmness` is the share of that
// room which no squeeze can take from it.
pub data Pore { at: Point, room: F64, firmness: F64 }

pub fn Pore.room_when(self, stretch: F64) -> F64 { @room * (stretch + (1.0 - stretch) * @firmness) }

// How large it looks in the cut face.
pub fn Pore.radius(self) -> F64 { (@room / usual_room).pow(0.6) * 0.93 }

// How far from its middle it wets the paper. Even the smallest pore leaves a mark.
pub fn Pore.print_radius(self) -> F64 { max(@radius() * 0.8, 0.75) }

// A throat, and how easily liquid passes through it.
pub data Channel { throat: Throat, ease: F64 }

// Where a pore opens to the outside, at rest.
pub type Mouth {
  pub readonly pore: PoreId,
  pub readonly at: Point,
  pub readonly outward: Point,
  pub readonly ease: F64,
} where is_on_skin(pore)
  claim identical(@at, mouth_place(@pore))

// A channel as it's seen from one of its ends.
data Link { neighbor: PoreId, ease: F64 }

pub type Foam {
  pub readonly pores: List<Pore>,
  pub readonly channels: List<Channel>,
  pub readonly mouths: List<Mouth>,
  links: List<List<Link>>,
}

pub fn Foam.new(edit rng: Rng) -> Foam {
  // A knot is a clump of small, firm pores. Water goes around one sooner than through it.
  knots = [-1.0, 1.0].map(side => point(side * (6.0 + rng.float() * 11.0), rng.float() * 7.0 - 3.5))
  pores = List.filled_by(pore_count, pore => {
    at = even_place(pore) + point(rng.float() - 0.5, rng.float() - 0.5) * 0.55
    Pore {
      at,
      room: usual_room * (0.62 + rng.float().powi(2) * 1.3) * (1.0 - tightness(knots, at) * 0.55),
      firmness: tightness(knots, at) * 0.88,
    }
  })

  channels = lattice.all_throats().map(throat => {
    tight = max(tightness(knots, pores[throat.first].at), tightness(knots, pores[throat.second].at))
    Channel { throat, ease: (0.2 + rng.float().powi(2) * 2.4) * (1.0 - tight * 0.985) }
  })

  var mouths = List<Mouth>()
  for pore in 0..pore_count {
    if is_on_skin(pore) {
      mouths.push(mouth_of(pore, 0.25 + rng.float().powi(4) * 9.0))
    }
  }

  Foam { pores, channels, mouths, links: links_of(channels) }
}

fn links_of(channels: [Channel]) -> List<List<Link>> {
  var links = List.filled(pore_count, List<Link>())
  for channel in channels {
    links[channel.throat.first].push(Link { neighbor: channel.throat.second, ease: channel.ease })
    links[channel.throat.second].push(Link { neighbor: channel.throat.first, ease: channel.ease })
  }

  links
}

fn even_place(pore: PoreId) -> Point {
  steps = point(F64(lattice.half_steps_of(pore)) / 2.0, F64(lattice.row_of(pore))) + 0.5
  steps * pitch - point(half_width, half_height)
}

fn tightness(knots: [Point], at: Point) -> F64 {
  knots.map(knot => (3.0 - (at - knot).length() / 1.25).clamp(0.0, 1.0)).max() else 0.0
}

fn is_on_top_or_bottom(pore: PoreId) -> Bool {
  lattice.row_of(pore) == 0 or lattice.row_of(pore) == rows - 1
}

// The place on the sponge's outline, at rest, that's straight out from a pore on its skin.
pub fn mouth_place(pore: PoreId) -> Point {
  at = even_place(pore)
  if is_on_top_or_bottom(pore) {
    point(at.x, at.y.sign() * half_height)
  } else {
    point(at.x.sign() * half_width, at.y)
  }
}

fn mouth_of(pore: PoreId, ease: F64) -> Mouth {
  proved require is_on_skin(pore)

  at = mouth_place(pore)
  outward = if is_on_top_or_bottom(pore) {
    point(0.0, at.y.sign())
  } else {
    point(at.x.sign(), 0.0)
  }

  Mouth { pore, at, outward, ease }
}

// Finds the pressure in each pore that would push its `surplus` out through the channels and the
// mouths. `leaks` is how easily each pore gives to the outside, where the pressure is zero.
pub fn Foam.relax(self, edit pressure: [F64], surplus: [F64], leaks: [F64]) {
  for _ in 0..40 {
    for pore, links in @links {
      var push = surplus[pore], ease = leaks[pore]
      for link in links {
        push += pressure[link.neighbor] * link.ease
        ease += link.ease
      }

      pressure[pore] += (push / ease - pressure[pore]) * 1.7
    }
  }
}
