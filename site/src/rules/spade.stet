// The gardener's spade, which leaves a trench that no thread can cross until it has filled in.
import ./cell { Cell }
import ./lattice { column_of, row_of }

const half_width = 2

// A trench is this deep when it's dug, and fills in by one every few ticks.
pub const depth = 255
const ticks_per_depth = 4

// Whether a cell is near the straight line between two others.
pub fn is_in_the_way(place: u32, from: u32, to: u32) -> Bool {
  (x, y) = offset(from, place)
  (run, rise) = offset(from, to)
  length_squared = max(run * run + rise * rise, 1)
  along = (x * run + y * rise).clamp(0, length_squared)
  (across, down) = (x - run * along / length_squared, y - rise * along / length_squared)
  across * across + down * down <= half_width * half_width + 1
}

inline fn offset(from: u32, to: u32) -> (Int, Int) {
  (Int(column_of(to)) - column_of(from), Int(row_of(to) % 4096) - row_of(from) % 4096)
}

pub fn dig(edit here: Cell) { (here.trench, here.thread.vigor) = (depth, 0) }

pub fn fill_in(edit here: Cell, tick: u32) {
  if here.trench > 0 and tick % ticks_per_depth == 0 { here.trench -= 1 }
}

test "a cut is five cells wide, and stops at its ends" {
  (from, to) = (lattice.cell_at(100, 50), lattice.cell_at(140, 50))
  expect is_in_the_way(lattice.cell_at(120, 48), from, to)
  expect is_in_the_way(lattice.cell_at(120, 52), from, to)
  expect not is_in_the_way(lattice.cell_at(120, 53), from, to)
  expect not is_in_the_way(lattice.cell_at(143, 50), from, to)
}
