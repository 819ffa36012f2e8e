// Orchards that nobody touches, for a quarter of an hour each.
import ../site/src/census
import ../site/src/rules/almond
import ../site/src/rules/cell { tree_count }
import ../site/src/world { World, ticks_per_second }

// Runs the world, and returns how many almonds each tree has dropped. One lies whole for much
// longer than the second between two looks.
fn almonds_dropped(edit world: World, minutes: Int) -> List<Int> {
  var dropped = List.filled(tree_count, 0)
  for _ in 0..minutes * 60 {
    had_fallen = world.market.almonds.items().map(fruit => fruit.has_fallen)
    for _ in 0..ticks_per_second { world.step() }
    for number, fruit in world.market.almonds.items() {
      if fruit.has_fallen and not had_fallen[number] { dropped[Int(almond.tree_of(number))] += 1 }
    }
  }

  dropped
}

fn expect_every_tree_to_keep_bearing(season: Int) {
  var world = World.new(season)
  first_day = census.take_of(world.market).read()
  _ = almonds_dropped(edit world, 10)
  earlier = census.take_of(world.market).read()
  dropped = almonds_dropped(edit world, 5)
  expect dropped.filter(count => count >= 15) == dropped

  now = census.take_of(world.market).read()
  expect now.phosphorus() == first_day.phosphorus()
  expect now.stalls.map(stall => stall.bid()) != earlier.stalls.map(stall => stall.bid())
}

test "left alone, each tree of the first orchard drops 15 almonds between minutes 10 and 15" {
  set_time_limit(120m)
  expect_every_tree_to_keep_bearing(1)
}

test "left alone, each tree of the second orchard drops 15 almonds between minutes 10 and 15" {
  set_time_limit(120m)
  expect_every_tree_to_keep_bearing(2)
}

test "left alone, each tree of the third orchard drops 15 almonds between minutes 10 and 15" {
  set_time_limit(120m)
  expect_every_tree_to_keep_bearing(3)
}
