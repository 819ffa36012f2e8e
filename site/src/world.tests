fn bids_of(world: World, tree: TreeId) -> Int {
  world.market.cells.items().sum(here => if here.tree == tree { Int(here.purse.bid()) } else { 0 })
}

test "a shaded tree stops bidding, and its neighbor doesn't" {
  set_time_limit(3m)
  var world = World.new(1)
  world.move_awnings([false, true, false, false], 1)
  for _ in 0..170 { world.step() }
  expect bids_of(world, 1) < 100 and bids_of(world, 2) > 10_000
}
