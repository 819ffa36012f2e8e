// What comes of shading a tree, in whole orchards. Each of these takes a few minutes.
import ./rules/almond
import ./rules/cell { TreeId, tree_count }
import ./rules/sale { held_by }
import ./world { World, ticks_per_second }

const carmel = TreeId(0)
const marcona = TreeId(1)
const sonora = TreeId(2)
const mission = TreeId(3)

// Runs the world as the page does, with these trees in the shade.
fn pass(edit world: World, seconds: Int, shaded: [TreeId]) {
  var awnings = [false; tree_count]
  for tree in shaded { awnings[Int(tree)] = true }
  for _ in 0..seconds * ticks_per_second {
    world.move_awnings(awnings, 1 / F32(ticks_per_second))
    world.step()
  }
}

fn half_a_minute_into(season: Int) -> World {
  var world = World.new(season)
  pass(edit world, 30, [])
  world
}

// Shades one tree for a while, and returns how many grains it has sold. Almonds that fall aren't
// sold, and they lie whole for much longer than the second between two looks.
fn sell(edit world: World, seconds: Int, tree: TreeId) -> Int {
  var unsold = 0
  before = held_by(world.market, tree)
  for _ in 0..seconds {
    had_fallen = world.market.almonds.items().map(almond => almond.has_fallen)
    pass(edit world, 1, [tree])
    for number, fruit in world.market.almonds.items() {
      if almond.tree_of(number) == tree and fruit.has_fallen and not had_fallen[number] {
        unsold += fruit.lump.phosphorus
      }
    }
  }

  before - held_by(world.market, tree) - unsold
}

fn percent_sold_in_two_minutes(season: Int, tree: TreeId) -> Int {
  var world = half_a_minute_into(season)
  before = held_by(world.market, tree)
  sell(edit world, 120, tree) * 100 / before
}

test "Marcona sells off its crop" {
  set_time_limit(40m)
  expect percent_sold_in_two_minutes(1, marcona) >= 50
}

test "so does Carmel, which has only one neighbor" {
  set_time_limit(30m)
  expect percent_sold_in_two_minutes(1, carmel) >= 50
}

test "so does Sonora, in the second orchard" {
  set_time_limit(30m)
  expect percent_sold_in_two_minutes(2, sonora) >= 50
}

test "so does Mission, in the third orchard" {
  set_time_limit(30m)
  expect percent_sold_in_two_minutes(3, mission) >= 50
}
