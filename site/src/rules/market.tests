import ./cell { TreeId }
import ./lattice { cell_at }
import ./trade { Purse }

const rows = 24

// A shallow bed with a short root, and a pocket of phosphorus fifteen cells to the east of it.
fn seedbed() -> Market {
  var cells = List.filled(lattice.width * rows, Cell {})
  for row in 0..rows {
    cells[Int(cell_at(100, u32(row)))] = Cell { tree: TreeId(0), purse: Purse { sugar: 1275 } }
    for column in 115..120 {
      cells[Int(cell_at(u32(column), u32(row)))].purse.phosphorus = 50
    }
  }

  Market.new(cells, List.filled(300, Tip { at: 0 }), [])
}

fn run(edit market: Market, ticks: Int, light: Light = sunlight.full_sun) {
  for _ in 0..ticks { market.step(light) }
}

fn in_roots(market: Market) -> Int {
  market.cells.items().sum(here => if here.is_root() { Int(here.purse.phosphorus) } else { 0 })
}

fn threads(market: Market) -> Int { market.cells.items().count(here => here.thread.is_alive()) }

test "spores wake at a root, find phosphorus and bring it back, and none is lost on the way" {
  var market = seedbed()
  run(edit market, 300)
  expect in_roots(market) > 100

  buried = market.cells.items().sum(here => Int(here.purse.phosphorus))
  expect buried + market.tips.items().sum(tip => Int(tip.purse.phosphorus)) == rows * 5 * 50
}

test "without light the network dies, and it comes back with the sun" {
  set_time_limit(120s)
  var market = seedbed()
  run(edit market, 60)
  expect threads(market) > 100

  run(edit market, 2400, light: [0; 4])
  expect threads(market) == 0

  run(edit market, 250)
  expect threads(market) > 100
}

test "a pellet dissolves into the soil around where it's dropped" {
  var market = seedbed()
  market.sprinkle(cell_at(500, 12))
  run(edit market, 30)

  var nearby = 0
  for row in 8..=16 {
    for column in 494..=506 {
      nearby += market.cells.items()[row * lattice.width + column].purse.phosphorus
    }
  }

  expect nearby == pellet_grains
}

test "a trench keeps threads and news from crossing, until it fills in" {
  var market = seedbed()
  run(edit market, 150)
  market.cut(cell_at(108, 0), cell_at(108, rows - 1))
  run(edit market, 900)
  expect beyond_the_trench(market).all(here => here.demand.strength == 0)

  run(edit market, 400)
  expect beyond_the_trench(market).any(here => here.demand.strength > 0)
}

fn beyond_the_trench(market: Market) -> List<Cell> {
  market.cells.items().chunks(lattice.width).list().flat_map(row => row[108..])
}
