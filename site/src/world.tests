import ./census
import ./rules/cell { Cell, News }
import ./rules/lattice
import ./rules/round

// A world with no tips and no almonds.
pub fn bare(soil: [Cell]) -> World {
  World { market: Market.new(soil, [], []), books: Books.new(soil, []), limbs: [] }
}

fn bids_of(world: World, tree: TreeId) -> Int {
  world.market.cells.items().sum(here => if here.tree == tree { Int(here.purse.bid()) } else { 0 })
}

test "a shaded tree stops bidding, and its neighbor doesn't" {
  set_time_limit(3m)
  var world = World.new(1)
  world.move_awnings([false, true, false, false], 1)
  for _ in 0..170 { world.step() }
  expect bids_of(world, 1) < 100 and bids_of(world, 2) > 10_000
}

test "only the pellets that land in the soil are counted" {
  var world = World.new(1)
  world.sprinkle(shading.vec2(500, -40), shading.vec2(600, -40), 5)
  expect world.added == 0

  world.sprinkle(shading.vec2(500, 40), shading.vec2(600, 40), 5)
  expect world.added == 7500
  expect world.market.pellets.items().sum(pellet => Int(pellet.phosphorus)) == 7500
}

test "while it's paused, pellets change no cell until they make way, and then only nearby ones" {
  var world = World.new(1)
  before = world.market.cells.items().map(here => here)
  world.sprinkle(shading.vec2(300, 150), shading.vec2(300, 150), 128)
  expect world.market.cells.items() == before

  world.sprinkle(shading.vec2(800, 150), shading.vec2(800, 150), 128)
  var gained = 0
  for place, here in world.market.cells.items() {
    if here == before[place] { continue }
    expect (place % lattice.width - 300).abs() <= 15 and (place / lattice.width - 150).abs() <= 15
    expect not here.is_root()
    gained += Int(here.purse.phosphorus) - before[place].purse.phosphorus
  }

  expect gained == 192_000
}

test "a spade that's dragged across the sky cuts nothing" {
  var world = World.new(1)
  world.cut(shading.vec2(10, -100), shading.vec2(1000, -100))
  expect world.market.cells.items().count(here => here.trench > 0) == 0
}

fn distance_from_line(at: Vec2, from: Vec2, to: Vec2) -> F32 {
  along = saturate((at - from).dot(to - from) / max((to - from).length_squared(), 0.001))
  (at - from.mix(to, along)).length()
}

// Somewhere in the soil, or up to 300 cells beyond it.
fn in_or_around_the_soil(drawn: (u16, u16)) -> Vec2 {
  (x, y) = drawn
  shading.vec2(F32(x % 6496) / 4 - 300, F32(y % 4000) / 4 - 300)
}

test "a cut follows the spade and goes nowhere else, wherever the stroke starts and ends" (
  start: (u16, u16),
  end: (u16, u16),
) {
  set_time_limit(5m)
  soil = List.filled(lattice.width * planting.depth, Cell {})
  var world = bare(soil)
  (from, to) = (in_or_around_the_soil(start), in_or_around_the_soil(end))
  world.cut(from, to)

  // The spade reaches a little over two cells, and rounding to whole cells can shift that by two.
  for place, here in world.market.cells.items() {
    distance = distance_from_line(planting.center_of(u32(place)), from, to)
    expect if here.trench > 0 { distance < 4.4 } else { distance > 0.7 }
  }
}

test "every season's orchard starts with all of its tips on living threads" {
  world = World.new(each(1..=8))
  cells = world.market.cells.items()
  expect world.market.tips.size == 100_000 <= round.most_tips
  expect world.market.tips.items().all(tip => cells[Int(tip.at)].thread.is_alive())
}

test "the first three orchards are fed on no more phosphorus than when their soil was 400 deep" {
  (season, most) = each((1, 3_287_296), (2, 3_287_975), (3, 3_400_158))
  expect census.take_of(World.new(season).market).read().phosphorus() <= most
}

test "every season's orchard starts with bare margins, which the proofs take from there" {
  world = World.new(each(1..=8))
  expect world.market.tips.items().all(tip => tip.reaching is none)
  for row in world.market.cells.items().chunks(lattice.width) {
    expect [row[0], row[lattice.width - 1]].all(
      here => not here.is_root() and here.thread.vigor == 0
    )
  }
}

// Whether a cell's news is no better than its own offer, or is fainter than a connected neighbor's.
fn has_a_source(cells: [Cell], place: u32, own: u16, topic: fn(Cell) -> News) -> Bool {
  here = cells[Int(place)]
  way = topic(here).from else return topic(here).strength <= own
  teller = cells[Int(lattice.neighbor(place, way))]
  here.thread.is_joined(teller.thread, way) and topic(here).strength < topic(teller).strength
}

test "all of the first day's news can be followed along threads to a real offer" {
  world = World.new(each(1..=8))
  cells = world.market.cells.items()
  for place, here in cells {
    expect has_a_source(cells, u32(place), here.posted_demand(), c => c.demand)
    expect has_a_source(cells, u32(place), here.posted_supply(), c => c.supply)
    expect has_a_source(cells, u32(place), here.posted_frontier(), c => c.frontier)
  }

  expect cells.count(here => here.demand.strength > 0) > 30_000
  expect cells.count(here => here.supply.strength > 0) > 1000
}
