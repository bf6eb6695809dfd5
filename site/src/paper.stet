// The sheet on the wall. It's divided into small patches, and the ledger says what each has soaked
// up.
import shading
import ./body { Body }
import ./ledger { Ledger }
import ./room { Point, point, step_seconds }

pub const columns = 116
pub const rows = 64
pub const patch_count = columns * rows

const patch_size = 0.5
pub const size = point(F64(columns), F64(rows)) * patch_size
pub const center = point(34.0, 21.5)
pub const top_left = center - size / 2.0

// A patch holds this many microliters fast. Any more creeps into its neighbors while it's fresh.
const thirst = 4
const bleeding_seconds = 1.6

// `age` is the time since the sheet was stamped, and is none for a blank one.
pub type Paper { pub readonly age: F64? = none, ticks: Size = 0 }

pub fn Paper.new() -> Paper { Paper {} }

// Whether a sponge whose middle is here is meant for the paper, so that a stamp can begin.
pub fn is_near_enough_to_stamp(middle: Point) -> Bool {
  (middle - center).abs().max_abs_component() <= 9.0
}

// Whether the sponge is close enough to the sheet's middle to be pressed flat on it.
pub fn is_centered_on_sheet(sponge: Body) -> Bool { (sponge.center - center).length() < 2.5 }

// Whether any part of the sponge is in front of the sheet. If its middle isn't, it can only be
// lying across the bottom edge or the right one.
pub fn overlaps_sheet(sponge: Body) -> Bool {
  corner = top_left + size
  if sponge.center.x < corner.x and sponge.center.y < corner.y { return true }
  for k in 0..=columns {
    share = F64(k) / F64(columns)
    for at in [corner - point(size.x * share, 0.0), corner - point(0.0, size.y * share)] {
      if sponge.contact(at) is not none { return true }
    }
  }

  false
}

// A place in the room, as it's measured in patches from the middle of the first one.
fn on_sheet(at: Point) -> Point { (at - top_left) / patch_size - 0.5 }

// Whether the middle of a patch is covered by a round pore.
pub fn is_under(patch: Size, at: Point, radius: F64) -> Bool {
  (point(F64(patch % columns), F64(patch / columns)) - on_sheet(at)).length() <= radius / patch_size
}

pub fn patches_under(at: Point, radius: F64) -> List<Size> {
  claim every patch in result { is_under(patch, at, radius) }

  (middle, reach) = (on_sheet(at), radius / patch_size)
  (first, past) = (middle - reach, middle + reach + 1.0)
  var found = List<Size>()
  for row in first.y.to_int_clamped(0, rows)..past.y.to_int_clamped(0, rows) {
    for column in first.x.to_int_clamped(0, columns)..past.x.to_int_clamped(0, columns) {
      patch = row * columns + column
      if is_under(patch, at, radius) { found.push(patch) }
    }
  }

  found
}

spec fn are_side_by_side(a: Int, b: Int) -> Bool {
  (a % columns - b % columns).abs() + (a / columns - b / columns).abs() == 1
}

// Each stamp gets a blank sheet. The sponge is in the way, so nobody sees the last one go.
pub fn Paper.begin_print(edit self, edit ledger: Ledger) {
  ledger.change_sheet()
  @age = 0.0
}

pub fn Paper.step(edit self, edit ledger: Ledger) {
  claim before Ledger.bleed(_, from, to, _) { are_side_by_side(from, to) }
  claim before Ledger.bleed(sheet, from, to, _) {
    from < sheet.patches.size
      and to < sheet.patches.size
      and sheet.patches[to].water < sheet.patches[from].water
  }

  age = @age else return
  @age = age + step_seconds
  if age > bleeding_seconds { return }
  @ticks += 1
  for patch in 0..patch_count {
    if ledger.patches[patch].water > thirst { @bleed_from(patch, edit ledger) }
  }
}

// Liquid follows the paper's fibers, which run every way, and only ever into a drier patch.
fn Paper.bleed_from(self, patch: Size, edit ledger: Ledger) {
  way = (shading.random(@ticks % 1000 * patch_count + patch) * 60.0).to_int_clamped(0, 60)
  (across, down) = [(1, 0), (-1, 0), (0, 1), (0, -1)].get(way) else return
  (column, row) = (patch % columns + across, patch / columns + down)
  if not (0 <= column < columns and 0 <= row < rows) { return }
  neighbor = row * columns + column
  if ledger.patches[neighbor].water + 2 < ledger.patches[patch].water {
    ledger.bleed(patch, neighbor, 1)
  }
}
