// The trees' books, in whole orchards.
import ./books/account { Flow, Turnover }
import ./books/statement { Statement }
import ./census
import ./rules/cell { TreeId }
import ./world { World }

const carmel = TreeId(0)

pub fn statement_of(world: World, tree: TreeId) -> Statement {
  statement.of(tree, world.books, world.market).read()
}

test "after 900 ticks Carmel's books are exact, and the orchard is as it was before it had any" {
  set_time_limit(15m)
  var world = World.new(1)
  for _ in 0..900 { world.step() }
  expect statement_of(world, carmel) == Statement {
    began_with: 288_166,
    turnover: Turnover { bought: Flow { grains: 99_626, sugar: 1_816_047 } },
    spilled: 225,
    almonds_dropped: 6,
    dropped: 180_057,
    held: 207_960,
  }

  now = census.take_of(world.market).read()
  expect (now.in_soil, now.in_fungus, now.in_trees) == (2_115_419, 143_286, 929_880)
  expect now.threads == 79_672
}
