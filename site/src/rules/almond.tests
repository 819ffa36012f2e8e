import ./trade { Purse }

const root = lattice.cell_at(300, 2)

// One cell of the second tree's root, and a crop of empty almonds.
fn grove(phosphorus: u16) -> (List<Almond>, List<Cell>) {
  var cells = List.filled(lattice.width * 80, Cell {})
  cells[Int(root)] = Cell { tree: TreeId(1), purse: Purse { sugar: 600, phosphorus } }
  (List.filled(per_tree * tree_count, Almond { lump: Lump {} }), cells)
}

fn crop(almonds: [Almond], tree: Int) -> Int {
  almonds.chunk(tree, per_tree).sum(almond => Int(almond.lump.phosphorus))
}

test "in the sun, a root's phosphorus goes to its own tree's almonds" {
  var (almonds, cells) = grove(500)
  tend(edit almonds, edit cells, [root], sunlight.full_sun, 0)
  expect crop(almonds, 1) == 500 and cells[Int(root)].purse == Purse { sugar: 100 }
}

test "an almond stops growing when the sugar runs out" {
  var (almonds, cells) = grove(900)
  tend(edit almonds, edit cells, [root], sunlight.full_sun, 0)
  expect crop(almonds, 1) == 600
}

test "in the shade, it comes back to the root" {
  var (almonds, cells) = grove(0)
  for edit almond in almonds { almond.lump.phosphorus = 100 }
  tend(edit almonds, edit cells, [root], [255, 0, 255, 255], 0)
  expect crop(almonds, 1) == 1560 and cells[Int(root)].purse.phosphorus == 40
}

test "a ripe almond falls, rots around its grave, and makes way for another" {
  var (almonds, cells) = grove(0)
  almonds[20].lump.phosphorus = ripe
  for tick in 0..burial_age {
    tend(edit almonds, edit cells, [root], sunlight.full_sun, u32(tick))
  }

  expect almonds[20].has_fallen and almonds[20].lump.phosphorus == ripe

  for tick in 0..300 {
    tend(edit almonds, edit cells, [root], sunlight.full_sun, u32(tick))
  }

  expect not almonds[20].has_fallen

  grave = almonds[20].lump.bed
  var nearby = 0
  for place, here in cells {
    across = Int(lattice.column_of(u32(place))) - lattice.column_of(grave)
    down = Int(lattice.row_of(u32(place))) - lattice.row_of(grave)
    if across.abs() <= 9 and down.abs() <= 6 { nearby += here.purse.phosphorus }
  }

  expect nearby == ripe
}
