import ./cell { News, TreeId }
import ./dice { Dice }
import ./lattice { Spot, Stride, Way, cell_at }
import ./thread { Thread }
import ./trade { Purse }

const rows = 24

// A shallow bed with a short root, and a pocket of phosphorus fifteen cells to the east of it.
fn seedbed() -> Market {
  var cells = List.filled(lattice.width * rows, Cell {})
  for row in 0..rows {
    cells[Int(cell_at(100, u32(row)))] = Cell { tree: TreeId(0), purse: Purse { sugar: 1275 } }
    for column in 115..120 {
      cells[Int(cell_at(u32(column), u32(row)))].purse.phosphorus = 50
    }
  }

  Market.new(cells, List.filled(300, Tip { at: 0 }), [])
}

fn run(edit market: Market, ticks: Int, light: Light = sunlight.full_sun) {
  for _ in 0..ticks { market.step(light) }
}

fn in_roots(market: Market) -> Int {
  market.cells.items().sum(here => if here.is_root() { Int(here.purse.phosphorus) } else { 0 })
}

fn threads(market: Market) -> Int { market.cells.items().count(here => here.thread.is_alive()) }

test "spores wake at a root, find phosphorus and bring it back, and none is lost on the way" {
  var market = seedbed()
  run(edit market, 300)
  expect in_roots(market) > 100

  buried = market.cells.items().sum(here => Int(here.purse.phosphorus))
  expect buried + market.tips.items().sum(tip => Int(tip.purse.phosphorus)) == rows * 5 * 50
}

test "without light the network dies, and it comes back with the sun" {
  set_time_limit(120s)
  var market = seedbed()
  run(edit market, 60)
  expect threads(market) > 100

  run(edit market, 2400, light: [0; 4])
  expect threads(market) == 0

  run(edit market, 250)
  expect threads(market) > 100
}

test "a pellet dissolves into the soil around where it's dropped" {
  var market = seedbed()
  market.sprinkle(cell_at(500, 12))
  run(edit market, 30)

  var nearby = 0
  for row in 8..=16 {
    for column in 494..=506 {
      nearby += market.cells.items()[row * lattice.width + column].purse.phosphorus
    }
  }

  expect nearby == pellet_grains
}

test "a pellet at one side of the soil leaves nothing at the other" {
  var market = seedbed()
  (column, far_side) = each((1, 1000), (1022, 0))
  market.sprinkle(cell_at(u32(column), 12))
  run(edit market, 60)
  expect grains_between(market, far_side, far_side + 24) == 0
  expect grains_between(market, column - 6, column + 7) == pellet_grains
}

test "fertilizer that's sprinkled while time is stopped stays where it was put" {
  var market = seedbed()
  for column in [300, 800] {
    for _ in 0..fertilizer.most_pellets { market.sprinkle(cell_at(u32(column), 12)) }
  }

  run(edit market, 60)
  expect grains_between(market, 290, 310) == 192_000
  expect grains_between(market, 790, 810) == 192_000
}

// The phosphorus in the soil, from one column up to another.
fn grains_between(market: Market, from: Int, to: Int) -> Int {
  var grains = 0
  for place, here in market.cells.items() {
    if from <= place % lattice.width < to { grains += here.purse.phosphorus }
  }

  grains
}

test "a trench keeps threads and news from crossing, until it fills in" {
  var market = seedbed()
  run(edit market, 150)
  market.cut(Point { column: 108, row: 0 }, Point { column: 108, row: rows - 1 })
  run(edit market, 900)
  expect beyond_the_trench(market).all(here => here.demand.strength == 0)

  run(edit market, 400)
  expect beyond_the_trench(market).any(here => here.demand.strength > 0)
}

fn beyond_the_trench(market: Market) -> List<Cell> {
  market.cells.items().chunks(lattice.width).list().flat_map(row => row[108..])
}

fn steered(take tip: Tip, cells: [Cell], roots: [u32], seed: u32) -> Tip {
  var dice = Dice.new(seed, 0)
  steering.steer(edit tip, cells, roots, edit dice)
  tip
}

// The same cell, but with other news, and other prices if it's a root.
fn with_rumors(take here: Cell, edit dice: Dice) -> Cell {
  rumor = News { strength: u16.wrap(dice.roll()), from: Way(dice.below(8)) }
  (here.demand, here.supply, here.frontier) = (rumor, rumor, rumor)
  if here.is_root() {
    here.purse = Purse { sugar: u16(dice.below(1300)), phosphorus: u16(dice.below(100)) }
    here.is_on_sale = dice.one_in(2)
  }

  here
}

test "a tip steers by no news or price but what's in its own cell" {
  set_time_limit(2m)
  var market = seedbed(), dice = Dice.new(0, 0)
  for _ in 0..10 {
    run(edit market, 30)
    (cells, roots) = (market.cells.items(), market.roots.items())
    var others = List<Cell>()
    for here in cells { others.push(with_rumors(here, edit dice)) }
    for tip in market.tips.items() {
      (place, seed) = (Int(tip.at), dice.roll())
      rumored = replace(edit others[place], cells[place])
      expect steered(tip, others, roots, seed) == steered(tip, cells, roots, seed)
      others[place] = rumored
    }
  }
}

const middle = cell_at(10, 1)

// A bed in which the middle cell is given, and each of its neighbors has a thread.
fn crowded_around(here: Cell, tips: [Tip]) -> Market {
  var cells = List.filled(lattice.width * 3, Cell {})
  for way in lattice.ways {
    cells[Int(lattice.neighbor(middle, way))] = Cell {
      thread: Thread { vigor: 9000 },
      demand: News { strength: 900 },
    }
  }

  cells[Int(middle)] = here
  Market.new(cells, tips, [])
}

test "when many tips sell to one root at once, it pays just one, and a spore doesn't push in" {
  root = Cell { tree: TreeId(0), purse: Purse { sugar: 1300 }, thread: Thread { vigor: 9000 } }
  seller = Tip { at: middle, errand: :sell, purse: Purse { phosphorus: 4 } }
  tips = List.filled_by(60, k => if k % 6 == 3 { seller } else { Tip { at: middle } })
  var market = crowded_around(root, tips)
  market.step(sunlight.full_sun)

  // The four grains go for 50, 46, 44 and 42, and then the sun adds 10. The toll is 6 or 7.
  after = market.cells.items()[Int(middle)]
  expect after.purse == Purse { sugar: 1300 - 182 + 10, phosphorus: 4 } and after.crowd == 10
  paid = market.tips.items().filter(tip => tip.purse.sugar > 0)
  expect paid.size == 1 and paid[0].purse.phosphorus == 0
  expect 182 - 7 <= paid[0].purse.sugar <= 182 - 6
}

test "when tips grow into one cell from every side at once, just one pays and is connected" {
  scouts = lattice.ways.map(way => Tip {
    at: lattice.neighbor(middle, way),
    errand: :scout,
    purse: Purse { sugar: 10 },
    reaching: Stride { way: lattice.opposite(way), spot: Spot {} },
  })

  var market = crowded_around(Cell {}, scouts)
  market.step(sunlight.full_sun)
  grown = market.cells.items()[Int(middle)].thread
  expect grown.is_alive() and grown.graft is none
  for way in lattice.ways {
    tip = market.tips.items()[Int(way)]
    expect (tip.at == middle, tip.purse.sugar)
      == if grown.stem == way { (true, 7) } else { (false, 10) }
  }
}
