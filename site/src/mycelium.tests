import ./rules/cell { TreeId }

test "a cord joins its root to its pocket, with no gaps" {
  var cells = List.filled(lattice.width * 120, Cell {})
  root = lattice.cell_at(100, 10)
  cells[Int(root)].tree = TreeId(0)
  path = lay_cord(edit cells, root, vec2(160, 100))
  expect path[0] == root
  expect (planting.center_of(path[path.size - 1]) - vec2(160, 100)).length() < 2
  for k in 1..path.size {
    here = cells[Int(path[k])].thread
    way = here.stem else panic("only the first cell has no stem")
    expect lattice.neighbor(path[k], way) == path[k - 1]
  }
}

test "a cord that's blocked on its way has no news of the pocket" {
  var cells = List.filled(lattice.width * 120, Cell {})
  root = lattice.cell_at(100, 10)
  cells[Int(root)].tree = TreeId(0)
  cells[Int(lattice.cell_at(160, 100))].purse.phosphorus = 450
  for edit here in cells.chunk(50, lattice.width) { here.thread = Thread { vigor: 900, graft: 0 } }
  expect lay_cord(edit cells, root, vec2(160, 100)).size > 30
  expect cells.count(here => here.supply.strength > 0) == 0
}
