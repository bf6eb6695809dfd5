// How the loose water moves. It's made of drops, and the ledger says what's in each of them.
import ./buckets { Buckets }
import ./current { Current }
import ./lattice { PoreId, is_on_skin }
import ./ledger { Ledger, differ_only_at }
import ./mix { Mix }
import ./room { Contact, Point, clearance, drop_volume, point, step_seconds }

// Drops that are closer than this push each other apart.
const spacing = 0.7

// Drops can trade what they hold if they're this near. That's two drops' widths.
const mingling_reach = 1.4

const top_speed = 150.0

// A drop goes no farther than this in one step, even if it's pushed too. Any more would be a jump.
const longest_stride = 3.9

// Water loses this share of its speed each second, so that the basin soon stops sloshing.
const drag = 0.4

// A fast sideways surge is slowed much more, or the tap would send a wave over the rim.
const surge_drag = 0.00018

// `serial` is the number that the ledger gave to its mixture, and `came_from` is where its latest
// step began.
pub type Drop {
  pub readonly serial: Size,
  pub readonly at: Point,
  pub readonly velocity: Point,
  came_from: Point,
}

pub type Water {
  pub readonly drops: List<Drop> = [],
  current: Current = Current(),
  buckets: Buckets = Buckets(),
  ticks: Int = 0,
}
  // Only a step moves the drops.
  claim every pub method except [step] { have_stayed(old @drops, @drops) }

// Whether the drops are in the same order as the ledger's, so that one index finds both a drop's
// place and its mixture.
pub spec fn is_in_step(drops: [Drop], ledger: Ledger) -> Bool {
  drops.size == ledger.serials.size
    and every k in 0..drops.size { drops[k].serial == ledger.serials[k] }
}

// Whether each of the drops that were there before still has its place in the list and in the room.
pub spec fn have_stayed(before: [Drop], after: [Drop]) -> Bool {
  before.size <= after.size and every k in 0..before.size {
    after[k].serial == before[k].serial and identical(after[k].at, before[k].at)
  }
}

pub fn Water.new() -> Water { Water {} }

// Adds a drop from outside the world, such as the tap.
pub fn Water.supply(edit self, edit ledger: Ledger, at: Point, velocity: Point, mix: Mix) {
  proved require is_in_step(@drops, ledger) and mix.water > 0
  claim is_in_step(@drops, ledger)
  claim ledger.supplied.water == (old ledger).supplied.water + mix.water
  claim ledger.supplied.grains() == (old ledger).supplied.grains() + mix.grains()

  @drops.push(Drop { serial: ledger.drops_made, at, velocity, came_from: at })
  @buckets.add(at)
  ledger.supply(mix)
}

// Adds a full drop that comes out of a pore.
pub fn Water.squeeze_out(edit self, edit ledger: Ledger, pore: PoreId, at: Point, velocity: Point) {
  proved require is_in_step(@drops, ledger) and is_on_skin(pore) and ledger.can_spare(drop_volume)
  claim is_in_step(@drops, ledger)
  claim ledger.drops[..old ledger.drops.size] == old ledger.drops
  claim differ_only_at((old ledger).pores, ledger.pores, pore, pore)

  @drops.push(Drop { serial: ledger.drops_made, at, velocity, came_from: at })
  @buckets.add(at)
  ledger.squeeze_out(pore, drop_volume)
}

// The drops that are within `reach` of a place, with the nearest first.
pub fn Water.near(self, at: Point, reach: F64) -> List<Size> {
  var found = List<Size>()
  @buckets.each_near(at, reach, k => if (@drops[k].at - at).length() <= reach { found.push(k) })
  found.sort_by(k => (@drops[k].at - at).length_squared())
  found
}

// Drags the drops that are near a place along with something that's moving there.
pub fn Water.stir(edit self, at: Point, reach: F64, velocity: Point) {
  claim @drops.size == old @drops.size

  for k in @near(at, reach) { @drops[k].velocity = @drops[k].velocity.mix(velocity, 0.25) }
}

// Fills the basin with clean water up to `level`, around whatever is in it.
pub fn Water.fill_to(edit self, edit ledger: Ledger, level: F64, obstacle: fn(Point) -> Contact?) {
  proved require is_in_step(@drops, ledger)
  claim is_in_step(@drops, ledger)

  across = 144
  gap = point(
    (room.right - room.left) / F64(across),
    room.drop_area * F64(across) / (room.right - room.left),
  )
  for row in 0..((room.floor - level) / gap.y).to_int_clamped(0, 200) {
    for column in 0..across {
      stagger = if row % 2 == 0 { 0.3 } else { 0.7 }
      at = point(room.left + (F64(column) + stagger) * gap.x, room.floor - (F64(row) + 0.5) * gap.y)
      if obstacle(at) is none {
        @supply(edit ledger, at, Point.zero(), Mix { water: drop_volume })
      }
    }
  }
}

pub fn Water.step(
  edit self,
  edit ledger: Ledger,
  is_unplugged: Bool,
  obstacle: fn(Point) -> Contact?,
) {
  proved require is_in_step(@drops, ledger)
  claim is_in_step(@drops, ledger)

  // A plugged basin loses nothing to the drain.
  claim is_unplugged or ledger.drain == (old ledger).drain

  @ticks += 1
  @flow(ledger.drops, is_unplugged, obstacle)
  @remove_spent(edit ledger, is_unplugged)
  @jostle(edit ledger)
  for edit drop in @drops {
    if obstacle(drop.at) is some(contact) { drop.rebound(contact) }
    drop.stay_in_basin(is_unplugged)
    drop.keep_from_jumping()
  }

  // `near` has to find each drop where it has ended up.
  @buckets.clear()
  for drop in @drops { @buckets.add(drop.at) }
}

fn size_of(mix: Mix) -> F64 { F64(mix.water) / F64(drop_volume) }

fn Water.flow(edit self, mixes: [Mix], is_unplugged: Bool, obstacle: fn(Point) -> Contact?) {
  @current.clear()
  for k in 0..@drops.size {
    edit drop = @drops[k]
    drop.velocity.y += room.gravity * heaviness(mixes[k]) * step_seconds
    if is_unplugged and drop.at.y > room.rack {
      // This stands for a floor that slopes, so that the last of the water doesn't linger.
      downhill = ((room.plughole_x - drop.at.x) * 6.0).clamp(-70.0, 70.0)
      drop.velocity.x += (downhill - drop.velocity.x) * 0.1
    }

    @current.lend(drop.at, drop.velocity, size_of(mixes[k]))
  }

  @current.solve(is_unplugged, obstacle)
  for edit drop in @drops {
    (velocity, drift) = @current.motion(drop.at, drop.velocity)
    drop.velocity =
      velocity * min(1.0 - drag * step_seconds, top_speed / (velocity.length() + 0.001))
    if drop.at.y > room.rim { drop.velocity.x *= 1.0 - drop.velocity.x.abs() * surge_drag }
    drop.came_from = drop.at
    drop.at += (drop.velocity + drift) * step_seconds
  }
}

// Paint is a little heavier than water, so its clouds sink and curl.
fn heaviness(mix: Mix) -> F64 {
  1.0 + min(F64(mix.pigment()) / F64(mix.water + 1) * 0.0015, 0.3)
}

// Neighboring drops keep their distance, and now and then trade some of what they hold.
fn Water.jostle(edit self, edit ledger: Ledger) {
  proved require is_in_step(@drops, ledger)
  claim is_in_step(@drops, ledger)

  @buckets.clear()
  for k in 0..@drops.size {
    var nearest: Size? = none, nearest_distance = spacing * 1.4
    @buckets.each_near(copy @drops[k].at, spacing, other => {
      apart = @drops[k].at - @drops[other].at
      distance = apart.length()
      if distance < nearest_distance { (nearest, nearest_distance) = (other, distance) }
      if 0.0 < distance < spacing {
        push = apart * ((spacing - distance) / distance * 0.4)
        @drops[k].at += push
        @drops[other].at -= push
      }
    })

    @buckets.add(@drops[k].at)
    if nearest is some(other) and (k + @ticks) % 4 == 0 { @trade(edit ledger, k, other) }
  }
}

// A drop that's nearly spent joins its neighbor. Otherwise the two swap a little and even out.
fn Water.trade(self, edit ledger: Ledger, a: Size, b: Size) {
  proved require is_in_step(@drops, ledger)

  // Nothing passes between drops unless they're near, and no third drop has any part in it.
  claim are_near(@drops[a], @drops[b]) or identical(ledger, old ledger)
  claim differ_only_at((old ledger).drops, ledger.drops, a, b)
  claim is_in_step(@drops, ledger)

  // Other neighbors may have pushed them apart since they were found.
  if not are_near(@drops[a], @drops[b]) { return }
  (small, large) = if ledger.drops[a].water < ledger.drops[b].water { (a, b) } else { (b, a) }
  (least, most) = (ledger.drops[small].water, ledger.drops[large].water)
  if least + most < drop_volume * 3 / 2 {
    ledger.mingle(small, large, least)
  } else {
    ledger.mingle(large, small, 6 + (most - least) / 2)
    ledger.mingle(small, large, 6)
  }
}

fn are_near(a: Drop, b: Drop) -> Bool {
  (across, down) = (a.at.x - b.at.x, a.at.y - b.at.y)
  across * across + down * down <= mingling_reach * mingling_reach
}

fn Drop.rebound(edit self, contact: Contact) {
  @at += contact.outward * contact.depth
  @velocity += contact.outward * max((contact.velocity - @velocity).dot(contact.outward), 0.0)
}

fn Drop.stay_in_basin(edit self, is_unplugged: Bool) {
  x = @at.x.clamp(room.left + clearance, room.right - clearance)
  is_over_hole = is_unplugged and room.is_over_plughole(@at)
  y = if is_over_hole { @at.y } else { min(@at.y, room.floor - clearance) }
  if x != @at.x { @velocity.x = 0.0 }
  if y != @at.y { @velocity.y = min(@velocity.y, 0.0) }
  @at = point(x, y)
}

// One that's deep in the side of a fingertip takes a second step to come out.
fn Drop.keep_from_jumping(edit self) {
  stride = @at - @came_from
  if stride.length_squared() > longest_stride * longest_stride {
    @at = @came_from + stride * (longest_stride / stride.length())
  }
}

// Forgets the drops that have gone down the plughole, and those that have nothing left in them.
fn Water.remove_spent(edit self, edit ledger: Ledger, is_unplugged: Bool) {
  proved require is_in_step(@drops, ledger)
  claim is_in_step(@drops, ledger)
  claim is_unplugged or ledger.drain == (old ledger).drain

  for k in reverse 0..@drops.size {
    at = @drops[k].at
    has_fallen_out = is_unplugged and room.is_over_plughole(at) and at.y > room.floor + 1.0
    if has_fallen_out or ledger.drops[k].water == 0 { @remove(edit ledger, k) }
  }
}

fn Water.remove(edit self, edit ledger: Ledger, k: Size) {
  // Only a drop that has fallen through the plughole takes anything to the drain.
  proved require k < @drops.size and is_in_step(@drops, ledger)
  proved require ledger.drops[k] == Mix {} or is_below_plughole(@drops[k].at)
  claim is_in_step(@drops, ledger) and ledger.drops == (old ledger).drops.swap_removed(k)
  claim (old ledger).drops[k] != Mix {} or ledger.drain == (old ledger).drain

  ledger.drain_away(k)
  _ = @drops.swap_remove(k)
}

spec fn is_below_plughole(at: Point) -> Bool { room.is_over_plughole(at) and at.y > room.floor }
