import ./almond { Almond }
import ./cell { TreeId }
import ./fertilizer { most_pellets, pellet_grains }
import ./lattice { cell_at }
import ./market { Market }
import ./sunlight
import ./tip { Tip }
import ./trade { Purse, most_grains }

const rows = 12

// A shallow bed with this much ore in each cell, and a root that runs down column 100.
fn bed_of(ore: u16) -> List<Cell> {
  var cells = List.filled(lattice.width * rows, Cell { purse: Purse { phosphorus: ore } })
  for row in 0..rows {
    cells[Int(cell_at(100, u32(row)))] = Cell { tree: TreeId(0), purse: Purse { sugar: 1275 } }
  }

  cells
}

fn pour_on(edit market: Market, column: u32, pellets: Int) {
  market.keep_pour()
  for _ in 0..pellets { market.sprinkle(cell_at(column, rows / 2)) }
}

fn run(edit market: Market, ticks: Int) {
  for _ in 0..ticks { market.step(sunlight.full_sun) }
}

// Returns how many grains went back.
fn undo(edit market: Market) -> Int {
  count = market.last_pour.count()
  market.take_back()
  count
}

fn grains_of(market: Market) -> List<Int> {
  market.cells.items().map(here => Int(here.purse.phosphorus))
}

fn in_pellets(market: Market) -> Int {
  market.pellets.items().sum(pellet => Int(pellet.phosphorus))
}

type FewTicks = u8 where it < 40

test "with no tips, an undo leaves what there was before the pour, on the same spot or beside it" (
  earlier: (u8, FewTicks),
  last: (u8, FewTicks),
  distance: u8,
) {
  set_time_limit(2m)
  var market = Market.new(bed_of(7), [], [])
  stock = grains_of(market).sum()
  pour_on(edit market, 100, earlier.0)
  run(edit market, earlier.1)
  before = grains_of(market)
  pour_on(edit market, 100 + u32(distance), last.0)
  run(edit market, last.1)

  expect undo(edit market) == Int(last.0) * pellet_grains
  expect grains_of(market).sum() + in_pellets(market) == stock + Int(earlier.0) * pellet_grains
  expect undo(edit market) == 0

  // The earlier pellets may have gone on melting, but only around where they lie.
  for place, grains in grains_of(market) {
    expect grains >= before[place]
    expect grains == before[place] or (place % lattice.width - 100).abs() <= 7
  }
}

test "pellets that melted to make way for a pour stay in the soil when it's undone" {
  var market = Market.new(bed_of(0), [], [])
  pour_on(edit market, 300, most_pellets)
  pour_on(edit market, 800, 10)
  soil = grains_of(market)
  expect soil.sum() == 15_000

  expect undo(edit market) == 15_000
  expect grains_of(market) == soil and in_pellets(market) == 177_000

  // There's room for ten more now, so nothing else has to melt.
  pour_on(edit market, 800, 10)
  expect grains_of(market) == soil
}

test "in full soil, an earlier pour's grains that have joined a new pellet outlast its undoing" {
  var market = Market.new(bed_of(most_grains), [], [])
  pour_on(edit market, 300, most_pellets)
  pour_on(edit market, 300, 2)
  expect market.pellets.items()[0].phosphorus == 3000
  expect undo(edit market) == 3000
  expect market.pellets.items().all(pellet => pellet.phosphorus == 1500)
}

test "an almond that rots where a pour has melted loses nothing to its undoing" {
  lump = Lump { phosphorus: 12_000, bed: cell_at(300, 6), age: almond.burial_age }
  crop = [Almond { lump, has_fallen: true }]
  var market = Market.new(bed_of(3), [], crop), unfertilized = Market.new(bed_of(3), [], crop)
  pour_on(edit market, 300, 10)
  run(edit market, 60)
  run(edit unfertilized, 60)
  expect undo(edit market) == 15_000
  expect grains_of(market) == grains_of(unfertilized)
}

// A slow model, which follows each cell of soil by what the tips took from it and brought to it.
test "among busy tips, an undo takes from each cell what melted there and hasn't been dug up" {
  set_time_limit(2m)
  var market = Market.new(bed_of(each(0, 30)), List.filled(300, Tip { at: 0 }), [])
  run(edit market, 60)
  pour_on(edit market, 104, 3)

  var left = List.filled(market.cells.size, 0), dug = 0
  for _ in 0..each(22, 120) {
    (soil, tips) = (grains_of(market), market.tips.items().map(tip => tip))
    market.step(sunlight.full_sun)
    var taken = List.filled(soil.size, 0)
    for k, tip in market.tips.items() {
      taken[Int(tips[k].target())] += Int(tip.purse.phosphorus) - tips[k].purse.phosphorus
    }

    for place, here in market.cells.items() {
      if here.is_root() { continue }
      left[place] += here.purse.phosphorus - soil[place] + taken[place]
      from_the_pour = taken[place].clamp(0, left[place])
      (left[place], dug) = (left[place] - from_the_pour, dug + from_the_pour)
    }
  }

  (soil, tips) = (grains_of(market), market.tips.items().map(tip => tip))
  expect 0 < dug < 4500
  expect undo(edit market) == 4500 - dug
  expect grains_of(market) == List.filled_by(soil.size, place => soil[place] - left[place])
  expect market.tips.items() == tips and in_pellets(market) == 0
}
