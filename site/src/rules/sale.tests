// A sale in a shallow bed, which is quick enough to try with many layouts.
import ./almond { Almond, per_tree }
import ./cell { Cell, TreeId, tree_count }
import ./lattice
import ./lump { Lump }
import ./market { Market }
import ./spade { Point }
import ./sunlight
import ./thread { Thread }
import ./tip { Tip }
import ./trade { Purse }

const rows = 16
const sunny_column = 500
const second_in_shade: [u8; tree_count] = [255, 0, 255, 255]

// Two trees, `gap` cells apart. The second has `crop` grains in each almond, and the first has a
// pocket just beyond it, with `ore` grains in each cell. One thread joins all three.
fn two_trees(gap: Int, crop: u32, ore: u16) -> Market {
  (shady_column, pocket) = (sunny_column + gap, sunny_column - 30 * gap / gap.abs())
  var cells = List.filled(lattice.width * rows, Cell {})
  for row in 0..rows {
    for offset in -3..=3 by 3 {
      cells[place(sunny_column + offset, row)] = root(0)
      cells[place(shady_column + offset, row)] = root(1)
    }

    for offset in -5..=5 { cells[place(pocket + offset, row)].purse.phosphorus = ore }
  }

  for column in min(pocket, shady_column)..=max(pocket, shady_column) {
    cells[place(column, rows / 2)].thread = Thread { vigor: 3000, stem: 4, is_loose_end: false }
  }

  almonds = List.filled_by(per_tree * tree_count, number => Almond {
    lump: Lump { phosphorus: if almond.tree_of(number) == 1 { crop } else { 0 } },
  })

  var market = Market.new(cells, List.filled(4000, Tip { at: 0 }), almonds)
  for _ in 0..200 { market.step(sunlight.full_sun) }
  market
}

fn place(column: Int, row: Int) -> Int { row * lattice.width + column }
fn root(tree: TreeId) -> Cell { Cell { tree, purse: Purse { sugar: 1275 } } }

// The phosphorus in a tree's hanging almonds and its roots.
pub fn held_by(market: Market, tree: TreeId) -> Int {
  crop = market.almonds.items().chunk(Int(tree), per_tree).filter(almond => not almond.has_fallen)
  roots = market.cells.items().filter(here => here.tree == tree)
  crop.sum(almond => Int(almond.lump.phosphorus)) + roots.sum(root => Int(root.purse.phosphorus))
}

test "a shaded tree sells half of its crop, wherever its neighbor is and however rich the soil" {
  set_time_limit(15m)
  var market = two_trees(each(-150, -60, 150), 1000, each(0, 450, 2000))
  before = held_by(market, 1)
  for _ in 0..2000 { market.step(second_in_shade) }
  expect held_by(market, 1) <= before / 2
}

// Keeps a trench open halfway between two trees that are 150 cells apart.
fn run_with_a_trench(edit market: Market, ticks: Int) {
  for tick in 0..ticks {
    if tick % 500 == 0 {
      top = Point { column: sunny_column + 75, row: 0 }
      market.cut(top, Point { ..top, row: rows - 1 })
    }

    market.step(second_in_shade)
  }
}

test "behind a trench, a tree keeps all but a load for each tip that's shut in with it" {
  set_time_limit(5m)
  var market = two_trees(150, 10_000, 450)
  before = held_by(market, 1)
  shut_in = market.tips.items().count(one => lattice.column_of(one.at) > sunny_column + 75)
  run_with_a_trench(edit market, 1500)
  kept = held_by(market, 1)
  expect kept >= before - shut_in * tip.full_load

  run_with_a_trench(edit market, 1500)
  expect held_by(market, 1) >= kept
}

fn roots_on_sale(market: Market) -> Int { market.cells.items().count(here => here.is_on_sale) }

test "every root's sale ends in the tick that the shade comes off" {
  set_time_limit(2m)
  var market = two_trees(60, 10_000, 0)
  for _ in 0..30 { market.step(second_in_shade) }
  expect roots_on_sale(market) > 30

  market.step([255, 63, 255, 255])
  expect roots_on_sale(market) > 30
  market.step([255, 64, 255, 255])
  expect roots_on_sale(market) == 0
}
