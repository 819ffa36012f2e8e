// The trees' books, in whole orchards.
import ./books/account { Flow, Turnover }
import ./books/statement { Statement }
import ./census
import ./rules/cell { TreeId, tree_count }
import ./rules/sale
import ./wording
import ./world { World, ticks_per_second }

const carmel = TreeId(0)
const marcona = TreeId(1)

pub fn statement_of(world: World, tree: TreeId) -> Statement {
  statement.of(tree, world.books, world.market).read()
}

test "after 900 ticks Carmel's books are exact, and the orchard is as it was before it had any" {
  set_time_limit(15m)
  var world = World.new(1)
  for _ in 0..900 { world.step() }
  expect statement_of(world, carmel) == Statement {
    began_with: 288_166,
    turnover: Turnover { bought: Flow { grains: 99_626, sugar: 1_816_047 } },
    spilled: 225,
    almonds_dropped: 6,
    dropped: 180_057,
    held: 207_960,
  }

  now = census.take_of(world.market).read()
  expect (now.in_soil, now.in_fungus, now.in_trees) == (2_115_419, 143_286, 929_880)
  expect now.threads == 79_672
}

pub fn signs_of(world: World) -> List<Text> {
  statement.recent(world.books).read().map(deals => wording.going_rate(deals))
}

fn rate_on(sign: Str, verb: Str) -> F64? {
  (try (try sign.strip_prefix("{verb} ")).strip_suffix(" a grain")).to_float()
}

// Runs the world as the page does, and checks every tree's books at each second.
fn pass(edit world: World, seconds: Int, shaded: [Bool; tree_count]) {
  for _ in 0..seconds {
    for _ in 0..ticks_per_second {
      world.move_awnings(shaded, 1 / F32(ticks_per_second))
      world.step()
    }

    for tree in 0..tree_count {
      books = statement_of(world, TreeId(tree))
      came_in = books.began_with + books.turnover.bought.grains + books.spilled
      expect came_in - books.turnover.sold.grains - books.dropped == books.held
      expect books.held == sale.held_by(world.market, TreeId(tree))
    }
  }
}

test "in the shade, Marcona's sign and books show its sale, and every tree's books balance" {
  set_time_limit(60m)
  var world = World.new(1)
  awnings = [false, true, false, false]
  pass(edit world, 30, [false; tree_count])
  pass(edit world, 1, awnings)
  dropped = statement_of(world, marcona).almonds_dropped

  pass(edit world, 29, awnings)
  for tree, sign in signs_of(world) {
    if awnings[tree] {
      expect rate_on(sign, "gets") is some(rate) and 1 <= rate <= 3
    } else {
      expect rate_on(sign, "pays") is some(rate) and 10 <= rate <= 30
    }
  }

  pass(edit world, 90, awnings)
  expect statement_of(world, marcona).turnover.sold.grains > 150_000
  expect statement_of(world, marcona).almonds_dropped == dropped
}

test "with every tree in the shade, the signs come to say no deals, though each has a crop" {
  set_time_limit(60m)
  var world = World.new(1)
  pass(edit world, 30, [false; tree_count])
  pass(edit world, 120, [true; tree_count])
  expect signs_of(world) == List.filled(tree_count, Text("no deals"))
  for tree in 0..tree_count { expect statement_of(world, TreeId(tree)).held > 100_000 }
}
