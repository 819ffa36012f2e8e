// The soil is a lattice of cells, numbered in rows from the top left. Everything here is in whole
// numbers, so a GPU gets exactly the answers that the tests and proofs do.

pub const width = 1024
const most_rows = (1 << 32) / width

// One of a cell's eight neighbors, counted clockwise from the east.
pub type Way = u8 where it < 8
pub const ways: [Way; 8] = [0, 1, 2, 3, 4, 5, 6, 7]

// A finer direction, in 256 parts of a turn, which is also clockwise from the east.
pub type Heading = u8

// A point inside a cell, in 256 parts of its side.
pub data Spot { x: u8 = 128, y: u8 = 128 }

pub fn cell_at(column: u32, row: u32) -> u32 { row *% width +% column }
pub fn column_of(cell: u32) -> u32 { cell % width }
pub fn row_of(cell: u32) -> u32 { cell / width }

pub fn opposite(way: Way) -> Way { (way + 4) % 8 }
pub fn is_diagonal(way: Way) -> Bool { way % 2 == 1 }
pub fn heading_of(way: Way) -> Heading { way * 32 }
pub fn nearest_way(heading: Heading) -> Way { (heading +% 16) / 32 }

fn across(way: Way) -> i32 {
  if way == 2 or way == 6 { 0 } else if 2 < way < 6 { -1 } else { 1 }
}

fn down(way: Way) -> i32 { across((way + 6) % 8) }

// Past the top or the bottom, this is a number that no cell has.
pub fn neighbor(cell: u32, way: Way) -> u32 { cell +% u32.wrap(down(way) * width + across(way)) }

// Nothing grows in the first and last columns, which keeps the rows from joining end to end.
pub fn is_margin(cell: u32) -> Bool { column_of(cell) == 0 or column_of(cell) == width - 1 }

// The cell that's so many columns and rows away, unless that's in a margin or beyond one, or above
// the top.
pub fn shifted(cell: u32, columns: i8, rows: i8) -> u32? {
  (column, row) = (i32(column_of(cell)) + columns, i32(row_of(cell)) + rows)
  if not (0 < column < width - 1 and 0 <= row < most_rows) { return none }
  cell_at(u32(column), u32(row))
}

// The signed turn that's the shorter way from one heading to another.
pub fn turn_between(from: Heading, to: Heading) -> i32 { i32(i8.wrap(to -% from)) }

// Where one cell's length of growth ends: in which neighbor, and where in it.
pub data Stride { way: Way, spot: Spot }

// Keeping the spot lets a thread curve smoothly, though it goes from cell to cell.
pub fn stride(from: Spot, heading: Heading) -> Stride {
  x = i32(from.x) + reach(heading)
  y = i32(from.y) + reach(heading -% 64)
  Stride { way: way_to(x >> 8, y >> 8), spot: Spot { x: u8.wrap(x), y: u8.wrap(y) } }
}

// How far east a stride goes. It's like a cosine, but traces a square in place of a circle, so
// that a stride always leaves its cell.
fn reach(heading: Heading) -> i32 {
  ((64 - i32(turn_between(0, heading).abs())) * 8).clamp(-256, 256)
}

fn way_to(x: i32, y: i32) -> Way {
  if y == 0 {
    return if x > 0 { 0 } else { 4 }
  }

  if y > 0 {
    return if x > 0 { 1 } else if x == 0 { 2 } else { 3 }
  }

  if x < 0 { 5 } else if x == 0 { 6 } else { 7 }
}

// Off the margins, a cell's neighbor really does touch it, and the opposite way leads back.
pub proof fn neighbors_touch(cell: u32, way: Way) {
  require not is_margin(cell), 0 < row_of(cell) < 1_000_000

  spec other = neighbor(cell, way)
  claim -1 <= column_of(other) - column_of(cell) <= 1 and -1 <= row_of(other) - row_of(cell) <= 1
  claim other != cell
  claim neighbor(other, Way((way + 4) % 8)) == cell
}
