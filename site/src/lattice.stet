// How the sponge's pores are joined. They lie in staggered rows, like a honeycomb, and are numbered
// row by row from the top left.

pub const columns = 22
pub const rows = 11
pub const pore_count = columns * rows

pub type PoreId = Int where 0 <= it < pore_count

pub fn row_of(pore: PoreId) -> Int { pore / columns }

// How far a pore is from the left edge, in half pores. Odd rows are shifted right by one half.
pub fn half_steps_of(pore: PoreId) -> Int { pore % columns * 2 + row_of(pore) % 2 }

pub fn are_neighbors(a: PoreId, b: PoreId) -> Bool {
  across = (half_steps_of(a) - half_steps_of(b)).abs()
  down = (row_of(a) - row_of(b)).abs()
  (down == 0 and across == 2) or (down == 1 and across == 1)
}

// Only the outermost pores are open to the water or the air.
pub fn is_on_skin(pore: PoreId) -> Bool {
  (row, column) = (row_of(pore), pore % columns)
  row == 0 or row == rows - 1 or column == 0 or column == columns - 1
}

// The opening between two neighbors. If they're in different rows, `first` is the upper one.
pub data Throat { first: PoreId, second: PoreId } where are_neighbors(first, second)

pub fn all_throats() -> List<Throat> {
  var throats = List<Throat>()
  for first in 0..pore_count {
    for second in first + 1..min(first + columns + 2, pore_count) {
      if are_neighbors(first, second) { throats.push(Throat { first, second }) }
    }
  }

  throats
}

test "an inner pore has six neighbors, and only a pore on the skin has fewer" {
  throats = all_throats()
  for pore in 0..pore_count {
    neighbors = throats.count(throat => throat.first == pore or throat.second == pore)
    expect if is_on_skin(pore) { 2 <= neighbors < 6 } else { neighbors == 6 }
  }
}
