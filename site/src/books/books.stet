// The trees' books, which live on the GPU beside the market. They're written up after each tick,
// and only ever read the market.
import gpu
import ../rules/almond { Almond }
import ../rules/cell { Cell, TreeId, tree_count }
import ../rules/market { Market }
import ./account { Account }

// What has fallen from one almond's stalk. It `is_bare` from a fall until the next almond sets.
pub data Windfall { almonds: Int = 0, grains: Int = 0, is_bare: Bool }

// There's an account for each root, in the order of their cells, and a windfall for each almond.
pub type Books {
  pub readonly began_with: [Int; tree_count],
  pub readonly accounts: gpu.Buffer<Account>,
  pub readonly windfalls: gpu.Buffer<Windfall>,
}

// Opens the books of a market that starts with these cells and almonds.
pub fn Books.new(cells: [Cell], almonds: [Almond]) -> Books {
  var accounts = List<Account>(), began_with = [0; tree_count]
  for place, here in cells {
    tree = here.tree else continue
    accounts.push(Account { place, tree })
    began_with[Int(tree)] += here.purse.phosphorus
  }

  for number, fruit in almonds {
    began_with[Int(almond.tree_of(number))] += fruit.on_the_bough()
  }

  Books {
    began_with,
    accounts: gpu.Buffer.of(accounts),
    windfalls: gpu.Buffer.of(almonds.map(fruit => Windfall { is_bare: fruit.has_fallen })),
  }
}

// Enters the tick that the market has just had.
pub fn Books.write_up(edit self, market: Market) {
  round = market.last_round()
  @accounts.each((_, edit account) => account.enter(round))
  @windfalls.each((number, edit windfall) => {
    if market.almonds.items().get(number) is some(fruit) { windfall.enter(fruit) }
  })
}

fn Windfall.enter(edit self, fruit: Almond) {
  if fruit.has_fallen and not @is_bare {
    (@almonds, @grains) = (@almonds + 1, @grains + fruit.lump.phosphorus)
  }

  @is_bare = fruit.has_fallen
}
