// The grid on which water is kept from being squashed. Drops lend it their velocities, it works out
// the pressure that stops them from piling up, and they take the change back. This is the method
// that's known as FLIP.
import ./grid { Stencil, cell_count, cell_size, columns }
import ./room { Contact, Point, point }

const pressure_sweeps = 24

// Each sweep overshoots by this factor, which makes the pressure settle in far fewer of them.
const overshoot = 1.7

// How much of a drop's velocity is replaced by the grid's at each step, which acts as viscosity.
const smoothing = 0.04

// How fast drops drift out of a cell that has twice its share of them.
const crowding_relief = 14.0

type Cell = air | water | solid

// The velocity in one direction, which is kept at `spot` on a face of each cell. `lent` is what the
// drops gave it, before any pressure. `drift` moves drops from crowded places to thin ones. It's
// kept apart from their velocity, since otherwise it would keep the water boiling.
type Faces {
  spot: Point,
  speeds: List<F64> = grid.zeros(),
  lent: List<F64> = grid.zeros(),
  weights: List<F64> = grid.zeros(),
  drift: List<F64> = grid.zeros(),
}

fn Faces.clear(edit self) {
  @lent.fill(0.0)
  @weights.fill(0.0)
  @drift.fill(0.0)
}

fn Faces.lend(edit self, at: Point, speed: F64, weight: F64) {
  stencil = Stencil(at, @spot)
  stencil.spread(edit @lent, speed * weight)
  stencil.spread(edit @weights, weight)
}

fn Faces.average(edit self) {
  for cell in 0..cell_count {
    if @weights[cell] > 0.0 { @lent[cell] /= @weights[cell] }
    @speeds[cell] = @lent[cell]
  }
}

// The speed that a drop should have now that the pressure has acted, and how fast it should drift.
inline fn Faces.motion(self, at: Point, speed: F64) -> (F64, F64) {
  stencil = Stencil(at, @spot)
  kept = (speed - stencil.blend(@lent)) * (1.0 - smoothing)
  (stencil.blend(@speeds) + kept, stencil.blend(@drift))
}

// `across` is on each cell's left face, and `down` on its top. A cell's `fullness` is 1.0 when it
// has its share of drops. `crush` drives the drift in the way that `pressure` drives the velocity.
pub type Current {
  across: Faces = Faces { spot: point(0.0, 0.5) },
  down: Faces = Faces { spot: point(0.5, 0.0) },
  cells: List<Cell> = List.filled(cell_count, Cell.air),
  fullness: List<F64> = grid.zeros(),
  pressure: List<F64> = grid.zeros(),
  crush: List<F64> = grid.zeros(),
}

pub fn Current.new() -> Current { Current {} }

pub fn Current.clear(edit self) {
  @across.clear()
  @down.clear()
  @fullness.fill(0.0)
  @cells.fill(:air)
}

// `size` is 1.0 for a full drop.
pub fn Current.lend(edit self, at: Point, velocity: Point, size: F64) {
  @cells[grid.cell_at(at)] = :water
  @across.lend(at, velocity.x, size)
  @down.lend(at, velocity.y, size)
  Stencil(at, point(0.5, 0.5))
    .spread(edit @fullness, size * room.drop_area / (cell_size * cell_size))
}

// A drop's new velocity and its drift.
pub inline fn Current.motion(self, at: Point, velocity: Point) -> (Point, Point) {
  (across, down) = (@across.motion(at, velocity.x), @down.motion(at, velocity.y))
  (point(across.0, down.0), point(across.1, down.1))
}

pub fn Current.solve(edit self, is_unplugged: Bool, obstacle: fn(Point) -> Contact?) {
  @across.average()
  @down.average()
  solids = @sort_cells(is_unplugged, obstacle)
  for solid in solids { @move_with(solid) }
  wet = @wet_cells()
  relax(edit @pressure, wet, here => here.inflow, 0.0)
  relax(edit @crush, wet, here => here.crowding * crowding_relief, -1000.0)
  @apply_pressure()
  for solid in solids { @slide_along(solid.cell) }
}

data SolidCell { cell: Int, velocity: Point }

// Decides what each cell is, and returns the solid ones.
fn Current.sort_cells(
  edit self,
  is_unplugged: Bool,
  obstacle: fn(Point) -> Contact?,
) -> List<SolidCell> {
  var solids = List<SolidCell>()
  for cell in 0..cell_count {
    center = grid.center_of(cell)
    velocity: Point? = if not grid.is_border(cell) {
      obstacle(center)?.velocity
    } else if center.y < 0.0 or (is_unplugged and room.is_over_plughole(center)) {
      none
    } else {
      Point.zero()
    }

    if velocity is some(known) {
      @cells[cell] = :solid
      solids.push(SolidCell { cell, velocity: known })
    } else if grid.is_border(cell) {
      @cells[cell] = :air
    } else if @fullness[cell] > 0.4 {
      @cells[cell] = :water
    }
  }

  solids
}

// Water can't flow into a solid, so the faces between them move with it.
fn Current.move_with(edit self, solid: SolidCell) {
  (cell, velocity) = (solid.cell, solid.velocity)
  if @is_open(cell - 1) { @across.speeds[cell] = velocity.x }
  if @is_open(cell + 1) { @across.speeds[cell + 1] = velocity.x }
  if @is_open(cell - columns) { @down.speeds[cell] = velocity.y }
  if @is_open(cell + columns) { @down.speeds[cell + columns] = velocity.y }
}

// A drop beside a solid also reads the faces inside it. Pressure never reaches those, so they copy
// the water next to them, and the drop slides along as its neighbors do.
fn Current.slide_along(edit self, cell: Int) {
  for beside in [cell - 1, cell + 1] {
    if @is_water(beside) and not @is_open(cell - columns) {
      @down.speeds[cell] = @down.speeds[beside]
    }
  }

  for beside in [cell - columns, cell + columns] {
    if @is_water(beside) and not @is_open(cell - 1) {
      @across.speeds[cell] = @across.speeds[beside]
    }
  }
}

fn Current.is_water(self, cell: Int) -> Bool { 0 <= cell < cell_count and @cells[cell] == :water }

fn Current.is_open(self, cell: Int) -> Bool { 0 <= cell < cell_count and @cells[cell] != :solid }

data WetCell { cell: Int, open_sides: F64, inflow: F64, crowding: F64 }

// Lists the cells of water, and clears the pressure in all the others.
fn Current.wet_cells(edit self) -> List<WetCell> {
  var wet = List<WetCell>()
  for cell in 0..cell_count {
    if @cells[cell] == :water {
      wet.push(@describe(cell))
    } else {
      (@pressure[cell], @crush[cell]) = (0.0, 0.0)
    }
  }

  wet
}

fn Current.describe(self, cell: Int) -> WetCell {
  sides = [@cells[cell - 1], @cells[cell + 1], @cells[cell - columns], @cells[cell + columns]]
  walls = F64(sides.count(side => side == :solid))
  inflow_across = @across.speeds[cell] - @across.speeds[cell + 1]
  inflow_down = @down.speeds[cell] - @down.speeds[cell + columns]

  // A cell beside a wall has no drops on that side, and one at the surface is meant to be thin.
  crowding =
    (@fullness[cell] + walls * 0.1 - 1.0).clamp(if sides.has(:air) { 0.0 } else { -1.0 }, 1.5)
  WetCell { cell, open_sides: max(4.0 - walls, 1.0), inflow: inflow_across + inflow_down, crowding }
}

// Finds the pressure that would push each cell's `surplus` out of it, but is no lower than `least`.
// It starts from the last step's answer, which is nearly right.
inline fn relax(edit pressure: [F64], wet: [WetCell], surplus: fn(WetCell) -> F64, least: F64) {
  for _ in 0..pressure_sweeps {
    for here in wet {
      cell = here.cell
      around = pressure[cell - 1]
        + pressure[cell + 1]
        + pressure[cell - columns]
        + pressure[cell + columns]
      balanced = (around + surplus(here)) / here.open_sides
      pressure[cell] = max(pressure[cell] + (balanced - pressure[cell]) * overshoot, least)
    }
  }
}

fn Current.apply_pressure(edit self) {
  for cell in columns..cell_count {
    if not @is_open(cell) { continue }
    if @is_open(cell - 1) {
      @across.speeds[cell] += @pressure[cell - 1] - @pressure[cell]
      @across.drift[cell] = @crush[cell - 1] - @crush[cell]
    }

    if @is_open(cell - columns) {
      @down.speeds[cell] += @pressure[cell - columns] - @pressure[cell]
      @down.drift[cell] = @crush[cell - columns] - @crush[cell]
    }
  }
}
