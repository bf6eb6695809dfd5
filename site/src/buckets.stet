// Sorts points into small squares, so that those near a place can be found without trying them all.
import ./room { Point }

// Each square is one unit wide, and there's a margin of them around the room.
const margin = 4
const columns = 120 + 2 * margin
const rows = 99 + 2 * margin
const nobody = -1

// Each square's points form a chain: `first` has its start, and `next` has each point's link.
pub type Buckets { first: List<i32> = List.filled(columns * rows, nobody), next: List<i32> = [] }

pub fn Buckets.new() -> Buckets { Buckets {} }

inline fn column_at(x: F64) -> Int { (x + F64(margin)).to_int_clamped(0, columns - 1) }

inline fn row_at(y: F64) -> Int { (y + F64(margin)).to_int_clamped(0, rows - 1) }

pub fn Buckets.clear(edit self) {
  @first.fill(nobody)
  @next.clear()
}

// Points are numbered in the order that they're added.
pub fn Buckets.add(edit self, at: Point) {
  square = row_at(at.y) * columns + column_at(at.x)
  @next.push(@first[square])
  @first[square] = i32(@next.size - 1)
}

// Visits every point that's within `reach` of a place, and some that are a little farther.
pub inline fn Buckets.each_near(self, at: Point, reach: F64, visit: fn(Size)) {
  for row in row_at(at.y - reach)..=row_at(at.y + reach) {
    for column in column_at(at.x - reach)..=column_at(at.x + reach) {
      var found = @first[row * columns + column]
      while found >= 0 {
        visit(Size(found))
        found = @next[found]
      }
    }
  }
}

test "no point within reach is missed, even outside the room" (
  spots: List<(i8, i8)>,
  x: i8,
  y: i8,
) {
  points = spots.map(((across, down)) => room.point(F64(across), F64(down)) * 0.9)
  center = room.point(F64(x), F64(y))
  var buckets = Buckets(), visited = Set<Int>()
  for at in points { buckets.add(at) }
  buckets.each_near(center, 30.0, k => { _ = visited.add(k) })
  for k, at in points { expect visited.has(k) or (at - center).length() > 30.0 }
}
