import ./thread { Thread }
import ./trade { Purse }

const root = lattice.cell_at(300, 2)

// One cell of the second tree's root, and a crop of empty almonds.
fn grove(phosphorus: u16) -> (List<Almond>, List<Cell>) {
  var cells = List.filled(lattice.width * 80, Cell {})
  cells[Int(root)] = Cell { tree: TreeId(1), purse: Purse { sugar: 600, phosphorus } }
  (List.filled(per_tree * tree_count, Almond { lump: Lump {} }), cells)
}

fn crop(almonds: [Almond], tree: Int) -> Int {
  almonds.chunk(tree, per_tree).sum(almond => Int(almond.lump.phosphorus))
}

test "in the sun, a root's phosphorus goes to its own tree's almonds" {
  var (almonds, cells) = grove(500)
  tend(edit almonds, edit cells, [root], sunlight.full_sun, 0)
  expect crop(almonds, 1) == 500 and cells[Int(root)].purse == Purse { sugar: 100 }
}

test "an almond stops growing when the sugar runs out" {
  var (almonds, cells) = grove(900)
  tend(edit almonds, edit cells, [root], sunlight.full_sun, 0)
  expect crop(almonds, 1) == 600
}

const in_shade: Light = [255, 0, 255, 255]

// The same, but with a thread at the root and a hundred grains in each almond.
fn grove_with_a_crop() -> (List<Almond>, List<Cell>) {
  var (almonds, cells) = grove(0)
  for edit almond in almonds { almond.lump.phosphorus = 100 }
  cells[Int(root)].thread = Thread { vigor: 1000 }
  (almonds, cells)
}

test "in the shade, a root gets a sample of the ripest almond, and a batch once that's sold" {
  var (almonds, cells) = grove_with_a_crop()
  almonds[20].lump.phosphorus = 500
  almonds[21] = Almond { lump: Lump { phosphorus: ripe }, has_fallen: true }
  tend(edit almonds, edit cells, [root], in_shade, 0)
  expect cells[Int(root)].is_on_sale and cells[Int(root)].purse.phosphorus == 8

  cells[Int(root)].purse.phosphorus = 0
  tend(edit almonds, edit cells, [root], in_shade, 1)
  expect cells[Int(root)].purse.phosphorus == 120
  expect almonds[20].lump.phosphorus == 372 and crop(almonds, 1) == 1400 + 372 + ripe
}

test "a root with no thread gets none of the crop" {
  var (almonds, cells) = grove_with_a_crop()
  cells[Int(root)].thread = Thread {}
  tend(edit almonds, edit cells, [root], in_shade, 0)
  expect crop(almonds, 1) == 1600 and not cells[Int(root)].is_on_sale
}

test "a sale ends when no crop is left hanging" {
  var (almonds, cells) = grove_with_a_crop()
  for edit almond in almonds { almond.has_fallen = true }
  cells[Int(root)].is_on_sale = true
  tend(edit almonds, edit cells, [root], in_shade, 1)
  expect not cells[Int(root)].is_on_sale and cells[Int(root)].purse.phosphorus == 0
}

test "a ripe almond falls, rots around its grave, and makes way for another" {
  var (almonds, cells) = grove(0)
  almonds[20].lump.phosphorus = ripe
  for tick in 0..burial_age {
    tend(edit almonds, edit cells, [root], sunlight.full_sun, u32(tick))
  }

  expect almonds[20].has_fallen and almonds[20].lump.phosphorus == ripe

  for tick in 0..300 {
    tend(edit almonds, edit cells, [root], sunlight.full_sun, u32(tick))
  }

  expect not almonds[20].has_fallen

  grave = almonds[20].lump.bed
  var nearby = 0
  for place, here in cells {
    across = Int(lattice.column_of(u32(place))) - lattice.column_of(grave)
    down = Int(lattice.row_of(u32(place))) - lattice.row_of(grave)
    if across.abs() <= 9 and down.abs() <= 6 { nearby += here.purse.phosphorus }
  }

  expect nearby == ripe
}

// Of 8,000 of a tree's almonds, how many are buried in each tree's quarter of the orchard.
fn graves_by_quarter(tree: TreeId, edit dice: Dice) -> List<Int> {
  var counts = List.filled(tree_count, 0)
  for _ in 0..8000 {
    column = Int(lattice.column_of(grave_near(tree, 280, edit dice)))
    counts[((column - 12) / 250).clamp(0, 3)] += 1
  }

  counts
}

test "of trees that bear alike, each gets back from a neighbor about what it gives" (seed: u32) {
  var dice = Dice.new(seed, 0)
  gifts = List.filled_by(tree_count, tree => graves_by_quarter(TreeId(tree), edit dice))
  for giver in 0..tree_count {
    for taker in 0..tree_count {
      expect (gifts[giver][taker] - gifts[taker][giver]).abs() < 300
    }

    // That's what restocks the soil under a tree that has sold its crop.
    if giver > 0 { expect gifts[giver][giver - 1] > 500 }
  }
}
