test "the ways go clockwise from the east" {
  middle = cell_at(10, 10)
  places = List.filled_by(8, way => neighbor(middle, Way(way))).map(c => (column_of(c), row_of(c)))
  expect places == [(11, 10), (11, 11), (10, 11), (9, 11), (9, 10), (9, 9), (10, 9), (11, 9)]
}

test "the opposite way leads back" (cell: u32, way: Way) {
  expect neighbor(neighbor(cell, way), opposite(way)) == cell
}

test "a stride ends in the neighbor that it names" (from: Spot, heading: Heading) {
  end = stride(from, heading)
  expect across(end.way) * 256 + i32(end.spot.x) == i32(from.x) + reach(heading)
  expect down(end.way) * 256 + i32(end.spot.y) == i32(from.y) + reach(heading -% 64)
}

test "a stride along a way goes that way" (way: Way) {
  expect stride(Spot {}, heading_of(way)) == Stride { way, spot: Spot {} }
}
