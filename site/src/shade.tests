// What comes of shading a tree, in whole orchards. Each of these takes a few minutes.
import ./census
import ./look/grains { Grain }
import ./rules/almond
import ./rules/cell { TreeId, tree_count }
import ./rules/lattice
import ./rules/sale { held_by }
import ./wood
import ./world { World, ticks_per_second }

const carmel = TreeId(0)
const marcona = TreeId(1)
const sonora = TreeId(2)
const mission = TreeId(3)

// Runs the world as the page does, with these trees in the shade.
fn pass(edit world: World, seconds: Int, shaded: [TreeId]) {
  var awnings = [false; tree_count]
  for tree in shaded { awnings[Int(tree)] = true }
  for _ in 0..seconds * ticks_per_second {
    world.move_awnings(awnings, 1 / F32(ticks_per_second))
    world.step()
  }
}

pub fn half_a_minute_into(season: Int) -> World {
  var world = World.new(season)
  pass(edit world, 30, [])
  world
}

// Runs the world, and returns how many more grains each tree has bought than sold. Almonds that
// fall aren't sold, and they lie whole for much longer than the second between two looks.
fn net_purchases(edit world: World, seconds: Int, shaded: [TreeId]) -> List<Int> {
  var net = List.filled_by(tree_count, tree => -held_by(world.market, TreeId(tree)))
  for _ in 0..seconds {
    had_fallen = world.market.almonds.items().map(almond => almond.has_fallen)
    pass(edit world, 1, shaded)
    for number, fruit in world.market.almonds.items() {
      if fruit.has_fallen and not had_fallen[number] {
        net[Int(almond.tree_of(number))] += fruit.lump.phosphorus
      }
    }
  }

  for tree, edit grains in net { grains += held_by(world.market, TreeId(tree)) }
  net
}

// Shades one tree for a while, and returns how many grains it has sold.
fn sell(edit world: World, seconds: Int, tree: TreeId) -> Int {
  -net_purchases(edit world, seconds, [tree])[Int(tree)]
}

fn percent_sold_in_two_minutes(season: Int, tree: TreeId) -> Int {
  var world = half_a_minute_into(season)
  before = held_by(world.market, tree)
  sell(edit world, 120, tree) * 100 / before
}

fn threads_under(world: World, tree: TreeId) -> Int {
  var count = 0
  for place, here in world.market.cells.items() {
    from_trunk = F32(lattice.column_of(u32(place))) - wood.foot_of(tree).x
    if here.thread.is_alive() and from_trunk.abs() <= 100 { count += 1 }
  }

  count
}

// The tips as the picture draws them, once they've finished gliding.
fn grains_of(world: World) -> List<Grain> {
  var drawn = grains.new_grains(world.market.tips.size)
  grains.follow(edit drawn, world.market.tips, world.market.cells, 100)
  drawn.items().map(grain => grain)
}

fn is_violet(grain: Grain) -> Bool { grain.radius > 0 and grain.color.b > grain.color.r * 2 }
fn is_gold(grain: Grain) -> Bool { grain.radius > 0 and grain.color.r > grain.color.b * 2 }

// How many grains of a color crossed a line between two pictures, going west and going east. Only
// those at the depth of the roots count.
fn crossings(before: [Grain], after: [Grain], x: F32, is_wanted: fn(Grain) -> Bool) -> (Int, Int) {
  var west = 0, east = 0
  for k, was in before {
    if not is_wanted(was) or not is_wanted(after[k]) or was.at.y > 130 { continue }
    if was.at.x >= x > after[k].at.x { west += 1 }
    if was.at.x < x <= after[k].at.x { east += 1 }
  }

  (west, east)
}

// The grains of each color that have crossed the line at `x`. Out is west, away from Marcona.
data Traffic {
  x: Int,
  violet_out: Int = 0,
  violet_in: Int = 0,
  gold_out: Int = 0,
  gold_in: Int = 0,
}

// Shades Marcona for 40 seconds, and returns how many grains it has sold. The sale is under way
// after 20, and the rest are all counted, since a crowd of scouts can swamp any one second.
pub fn expect_a_stream_from_marcona(edit world: World) -> Int {
  seconds = 20

  // Carmel's trunk is at 137 and Marcona's at 387, so these lines go from roots to roots.
  var lines = List.filled_by(9, k => Traffic { x: 190 + k * 20 })
  var sold = sell(edit world, 20, marcona), before = grains_of(world)
  for _ in 0..seconds {
    sold += sell(edit world, 1, marcona)
    after = grains_of(world)
    for edit line in lines {
      (violet_out, violet_in) = crossings(before, after, F32(line.x), is_violet)
      (gold_out, gold_in) = crossings(before, after, F32(line.x), is_gold)
      (line.violet_out, line.violet_in) = (line.violet_out + violet_out, line.violet_in + violet_in)
      (line.gold_out, line.gold_in) = (line.gold_out + gold_out, line.gold_in + gold_in)
    }

    before = after
  }

  for line in lines {
    expect line.violet_out > 100 * seconds and line.gold_in > 100 * seconds

    // Among Carmel's own roots, its trade runs every which way.
    if line.x < 250 { continue }
    expect line.violet_out > line.violet_in * 3
    expect line.gold_in > line.gold_out * 2
  }

  sold
}

// A hull starts to turn violet when it's 45 percent ripe.
fn violet_almonds(world: World, tree: TreeId) -> Int {
  world.market.almonds.items()
    .chunk(Int(tree), almond.per_tree)
    .count(fruit => not fruit.has_fallen and fruit.lump.phosphorus > almond.ripe * 45 / 100)
}

test "Marcona's crop streams away, its network dies back, and it recovers in the sun" {
  set_time_limit(60m)
  var world = half_a_minute_into(1)
  (crop, threads) = (held_by(world.market, marcona), threads_under(world, marcona))
  expect violet_almonds(world, marcona) > 3

  sold = expect_a_stream_from_marcona(edit world) + sell(edit world, 80, marcona)
  expect sold >= crop / 2
  expect violet_almonds(world, marcona) == 0

  var left_in_shade = copy world, seconds = 120
  while seconds < 300 and threads_under(left_in_shade, marcona) * 2 >= threads {
    pass(edit left_in_shade, 5, [marcona])
    seconds += 5
  }

  expect threads_under(left_in_shade, marcona) * 2 < threads

  leftovers = held_by(world.market, marcona)
  pass(edit world, 15, [])
  expect census.take_of(world.market).read().stalls[Int(marcona)].bid() > 0
  pass(edit world, 45, [])
  expect held_by(world.market, marcona) > leftovers
  pass(edit world, 15, [])
  expect held_by(world.market, marcona) > leftovers
}

test "Carmel sells off its crop, though it has only one neighbor" {
  set_time_limit(60m)
  expect percent_sold_in_two_minutes(1, carmel) >= 50
}

test "Sonora sells off its crop, in the second orchard" {
  set_time_limit(60m)
  expect percent_sold_in_two_minutes(2, sonora) >= 50
}

test "Mission sells off its crop, in the third orchard" {
  set_time_limit(60m)
  expect percent_sold_in_two_minutes(3, mission) >= 50
}

// The ledger is read every five seconds, and has to show the first orchard's total each time.
fn threads_after(edit world: World, seconds: Int, shaded: [TreeId]) -> Int {
  for _ in 0..seconds / 5 {
    pass(edit world, 5, shaded)
    expect census.take_of(world.market).read().phosphorus() == 3_188_585
  }

  census.take_of(world.market).read().threads
}

test "with every tree in the shade the network dies out, and it comes back with the sun" {
  set_time_limit(60m)
  var world = half_a_minute_into(1)
  expect threads_after(edit world, 120, [carmel, marcona, sonora, mission]) == 0
  expect threads_after(edit world, 15, []) > 30_000
}

test "with no shade, the trees buy about 15,000 grains a second" {
  set_time_limit(15m)
  var world = World.new(1)
  expect 13_500 < net_purchases(edit world, 45, []).sum() / 45 < 16_500
}
