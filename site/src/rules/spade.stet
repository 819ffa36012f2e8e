// The gardener's spade, which leaves a trench that no thread can cross until it has filled in.
import ./cell { Cell }
import ./lattice { column_of, row_of }
import ./thread { Thread }

const half_width = 2

// A trench is this deep when it's dug, and fills in by one every few ticks.
pub const depth = 255
const ticks_per_depth = 4

// One end of a cut, which may be in the sky or beyond any other edge of the soil.
pub data Point { column: i16, row: i16 }

// Whether a cell is near the straight line between two points.
pub fn is_in_the_way(place: u32, from: Point, to: Point) -> Bool {
  claim never panics

  (x, y) = (Int(column_of(place)) - from.column, Int(row_of(place)) - from.row)
  (run, rise) = (Int(to.column) - from.column, Int(to.row) - from.row)
  length_squared = max(run * run + rise * rise, 1)
  along = (x * run + y * rise).clamp(0, length_squared)
  (across, down) = (x - run * along / length_squared, y - rise * along / length_squared)
  across * across + down * down <= half_width * half_width + 1
}

// Whether each cell is as it was, or has only lost its thread to a trench.
pub spec fn at_most_dug(cells: [Cell], before: [Cell]) -> Bool {
  cells.size == before.size and every k, was in before {
    cells[k] == was
      or cells[k] == Cell { ..was, trench: depth, thread: Thread { ..was.thread, vigor: 0 } }
  }
}

pub fn dig(edit here: Cell) { (here.trench, here.thread.vigor) = (depth, 0) }

pub fn fill_in(edit here: Cell, tick: u32) {
  if here.trench > 0 and tick % ticks_per_depth == 0 { here.trench -= 1 }
}

test "a cut is five cells wide, and stops at its ends" {
  (from, to) = (Point { column: 100, row: 50 }, Point { column: 140, row: 50 })
  expect is_in_the_way(lattice.cell_at(120, 48), from, to)
  expect is_in_the_way(lattice.cell_at(120, 52), from, to)
  expect not is_in_the_way(lattice.cell_at(120, 53), from, to)
  expect not is_in_the_way(lattice.cell_at(143, 50), from, to)
}

test "a cut from the top of a bed to the bottom leaves no gap, at any slant" (top: u8, bottom: u8) {
  rows = 30
  from = Point { column: i16(top) + 10, row: 0 }
  to = Point { column: i16(bottom) + 10, row: i16(rows - 1) }

  // Nothing that spreads from the west side may get to the east side.
  var reached = Set.of([(0, 0)]), waiting: List<(Int, Int)> = [(0, 0)]
  while waiting.pop() is some((column, row)) {
    expect column < 275
    for x in max(column - 1, 0)..=column + 1 {
      for y in max(row - 1, 0)..=min(row + 1, rows - 1) {
        if reached.has((x, y)) or is_in_the_way(lattice.cell_at(u32(x), u32(y)), from, to) {
          continue
        }

        reached.add((x, y))
        waiting.push((x, y))
      }
    }
  }
}
