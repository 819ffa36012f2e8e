// Where the tips settle, in a shallow bed that's quick enough to try with many layouts.
import ./almond { Almond, per_tree }
import ./cell { Cell, TreeId, tree_count }
import ./lattice { cell_at, column_of }
import ./lump { Lump }
import ./market { Market }
import ./sunlight
import ./thread { Thread }
import ./tip { Tip }
import ./trade { Purse }

const rows = 12
const tip_count = 1000

// Two trees in the sun, too far apart for a thread to join them. Each has plenty of ore `reach`
// cells to its east, and every tip starts out at the tree in column `home`.
fn two_far_trees(home: u32, away: u32, reach: u32) -> Market {
  var cells = List.filled(lattice.width * rows, Cell {})
  for tree, column in [home, away] {
    for row in 0..u32(rows) {
      for offset in 0..u32(12) by 2 {
        root = Cell { tree: TreeId(tree), purse: Purse { sugar: 1275 } }
        cells[Int(cell_at(column - offset, row))] = root
        cells[Int(cell_at(column + reach + offset, row))].purse.phosphorus = 5000
      }
    }
  }

  start = cell_at(home, rows / 2)
  for place in start..=start + reach {
    cells[Int(place)].thread = Thread { vigor: 9000, stem: 4, is_loose_end: false }
  }

  fetcher = Tip { at: start, errand: :fetch, purse: Purse { sugar: 100 } }
  almonds = List.filled(per_tree * tree_count, Almond { lump: Lump {} })
  Market.new(cells, List.filled(tip_count, fetcher), almonds)
}

test "a tree that has no tips soon gets a good share of a busy tree's, with no thread between them" {
  set_time_limit(10m)
  (home, away) = each((u32(200), u32(800)), (900, 100))
  var market = two_far_trees(home, away, each(8, 30))
  for _ in 0..3000 { market.step(sunlight.full_sun) }
  settlers = market.tips.items().count(one => {
    one.errand != :spore and (Int(column_of(one.at)) - away).abs() < 200
  })

  expect tip_count / 4 < settlers < tip_count * 3 / 4
}
