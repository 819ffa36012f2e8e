import ./rules/cell { TreeId }

test "a cord joins its root to its pocket, with no gaps" {
  var cells = List.filled(lattice.width * 120, Cell {})
  root = lattice.cell_at(100, 10)
  cells[Int(root)].tree = TreeId(0)
  path = lay_cord(edit cells, root, vec2(160, 100))
  expect path[0] == root
  expect (planting.center_of(path[path.size - 1]) - vec2(160, 100)).length() < 2
  for k in 1..path.size {
    here = cells[Int(path[k])].thread
    way = here.stem else panic("only the first cell has no stem")
    expect lattice.neighbor(path[k], way) == path[k - 1]
  }
}
