// Square cells over the space in and above the basin, with a border of one cell all around.
import ./room { Point, point }

pub const cell_size = 1.5
pub const columns = 74
const rows = 60
pub const cell_count = columns * rows

const origin = point(room.left - cell_size, room.floor - F64(rows - 1) * cell_size)

pub fn zeros() -> List<F64> { List.filled(cell_count, 0.0) }

pub fn center_of(cell: Int) -> Point {
  origin + point(F64(cell % columns) + 0.5, F64(cell / columns) + 0.5) * cell_size
}

pub inline fn cell_at(at: Point) -> Int {
  column = ((at.x - origin.x) / cell_size).to_int_clamped(0, columns - 1)
  ((at.y - origin.y) / cell_size).to_int_clamped(0, rows - 1) * columns + column
}

pub fn is_border(cell: Int) -> Bool {
  (column, row) = (cell % columns, cell / columns)
  column == 0 or column == columns - 1 or row == 0 or row == rows - 1
}

// The four values around a point: the top left one's cell, and how far the point is past it.
pub type Stencil { cell: Int, across: F64, down: F64 }

// `spot` is where in each cell its value is kept, from (0, 0) to (1, 1).
pub inline fn Stencil.new(at: Point, spot: Point) -> Stencil {
  x = ((at.x - origin.x) / cell_size - spot.x).clamp(0.0, F64(columns - 1))
  y = ((at.y - origin.y) / cell_size - spot.y).clamp(0.0, F64(rows - 1))
  (column, row) = (x.to_int_clamped(0, columns - 2), y.to_int_clamped(0, rows - 2))
  Stencil { cell: row * columns + column, across: x - F64(column), down: y - F64(row) }
}

pub inline fn Stencil.spread(self, edit values: [F64], amount: F64) {
  (upper, lower) = (amount * (1.0 - @down), amount * @down)
  values[@cell] += upper * (1.0 - @across)
  values[@cell + 1] += upper * @across
  values[@cell + columns] += lower * (1.0 - @across)
  values[@cell + columns + 1] += lower * @across
}

pub inline fn Stencil.blend(self, values: [F64]) -> F64 {
  upper = values[@cell] * (1.0 - @across) + values[@cell + 1] * @across
  lower = values[@cell + columns] * (1.0 - @across) + values[@cell + columns + 1] * @across
  upper * (1.0 - @down) + lower * @down
}
