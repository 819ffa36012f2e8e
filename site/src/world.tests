import ./rules/lattice
import ./rules/round

fn bids_of(world: World, tree: TreeId) -> Int {
  world.market.cells.items().sum(here => if here.tree == tree { Int(here.purse.bid()) } else { 0 })
}

test "a shaded tree stops bidding, and its neighbor doesn't" {
  set_time_limit(3m)
  var world = World.new(1)
  world.move_awnings([false, true, false, false], 1)
  for _ in 0..170 { world.step() }
  expect bids_of(world, 1) < 100 and bids_of(world, 2) > 10_000
}

test "only the pellets that land in the soil are counted" {
  var world = World.new(1)
  world.sprinkle(shading.vec2(500, -40), shading.vec2(600, -40), 5)
  expect world.added == 0

  world.sprinkle(shading.vec2(500, 40), shading.vec2(600, 40), 5)
  expect world.added == 7500
  expect world.market.pellets.items().sum(pellet => Int(pellet.phosphorus)) == 7500
}

test "a spade that's dragged across the sky cuts nothing" {
  var world = World.new(1)
  world.cut(shading.vec2(10, -100), shading.vec2(1000, -100))
  expect world.market.cells.items().count(here => here.trench > 0) == 0
}

test "every season's orchard starts with all of its tips on living threads" {
  world = World.new(each(1..=8))
  cells = world.market.cells.items()
  expect world.market.tips.size == 100_000 <= round.most_tips
  expect world.market.tips.items().all(tip => cells[Int(tip.at)].thread.is_alive())
}

test "every season's orchard starts with bare margins, which the proofs take from there" {
  world = World.new(each(1..=8))
  expect world.market.tips.items().all(tip => tip.reaching is none)
  for row in world.market.cells.items().chunks(lattice.width) {
    expect [row[0], row[lattice.width - 1]].all(
      here => not here.is_root() and here.thread.vigor == 0
    )
  }
}
