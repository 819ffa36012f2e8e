// Adds up a tree's books.
import gpu
import ../rules/almond
import ../rules/cell { TreeId, tree_count }
import ../rules/market { Market }
import ./account { Turnover }
import ./books { Books }

// A tree's books since the first day. Those that don't say otherwise are grains of phosphorus.
// `held` is counted afresh in its roots and hanging almonds, and owes nothing to the others.
pub data Statement {
  began_with: Int = 0,
  turnover: Turnover = Turnover {},
  spilled: Int = 0,
  almonds_dropped: Int = 0,
  dropped: Int = 0,
  held: Int = 0,
}

// It's all added up in one loop, so that every figure is from the same tick.
pub fn of(tree: TreeId, books: Books, market: Market) -> gpu.Value<Statement> {
  began_with = books.began_with[Int(tree)]
  gpu.reduce(
    max(books.accounts.size, books.windfalls.size),
    Statement {},
    (a, b) => a.plus(b),
    k => {
      opening = Statement { began_with: if k == 0 { began_with } else { 0 } }
      opening.plus(of_root(k, tree, books, market)).plus(of_stalk(k, tree, books, market))
    },
  )
}

inline fn of_root(number: Size, tree: TreeId, books: Books, market: Market) -> Statement {
  account = books.accounts.items().get(number) else return Statement {}
  root = market.cells.items().get(account.place) else return Statement {}
  if account.tree != tree { return Statement {} }
  Statement { turnover: account.turnover, spilled: account.spilled, held: root.purse.phosphorus }
}

inline fn of_stalk(number: Size, tree: TreeId, books: Books, market: Market) -> Statement {
  windfall = books.windfalls.items().get(number) else return Statement {}
  fruit = market.almonds.items().get(number) else return Statement {}
  if almond.tree_of(number) != tree { return Statement {} }
  Statement {
    almonds_dropped: windfall.almonds,
    dropped: windfall.grains,
    held: fruit.on_the_bough(),
  }
}

fn Statement.plus(self, other: Statement) -> Statement {
  Statement {
    began_with: @began_with + other.began_with,
    turnover: @turnover.plus(other.turnover),
    spilled: @spilled + other.spilled,
    almonds_dropped: @almonds_dropped + other.almonds_dropped,
    dropped: @dropped + other.dropped,
    held: @held + other.held,
  }
}

// Each tree's deals in the last 8 to 12 seconds.
pub type Recent = [Turnover; tree_count]
const no_deals: Recent = [Turnover {}; tree_count]

pub fn recent(books: Books) -> gpu.Value<Recent> {
  gpu.reduce(
    books.accounts.size,
    no_deals,
    (a, b) => tree_by_tree(a, b),
    k => {
      var deals = no_deals
      if books.accounts.items().get(k) is some(root) { deals[Int(root.tree)] = root.recent() }
      deals
    },
  )
}

fn tree_by_tree(take sums: Recent, others: Recent) -> Recent {
  for tree in 0..tree_count { sums[tree] = sums[tree].plus(others[tree]) }
  sums
}
