// The trees' books, which live on the GPU beside the market. They're written up after each tick,
// and only ever read the market.
import gpu
import ../rules/almond { Almond }
import ../rules/cell { Cell, TreeId, tree_count }
import ../rules/holding
import ../rules/market { Market }
import ./account { Account }
import ./balance

// What has fallen from one almond's stalk. It `is_bare` from a fall until the next almond sets.
pub data Windfall { almonds: Int = 0, grains: Int = 0, is_bare: Bool }

// There's an account for each root, in the order of their cells, and a windfall for each almond.
pub type Books {
  pub readonly began_with: [Int; tree_count],
  pub readonly accounts: gpu.Buffer<Account>,
  pub readonly windfalls: gpu.Buffer<Windfall>,
}

// No sum wraps in this many ticks, which is over six months on Hurry.
pub const most_ticks = 2_000_000_000

// Whether what each tree began with, bought and had spilled on it, less what it sold and dropped,
// is what it holds. The rest is what it takes for that to be so after the next tick too.
pub spec fn Books.balance(self, almonds: [Almond], cells: [Cell], ticks: Int) -> Bool {
  (accounts, windfalls) = (@accounts.items(), @windfalls.items())
  (every tree: TreeId {
    @began_with[tree] + balance.intake(tree, accounts) - balance.dropped(tree, windfalls)
      == holding.held(tree, almonds, cells)
  })
    and balance.lists_the_roots(accounts, cells)
    and (every account in accounts { account.fits(ticks) })
    and windfalls.size == almonds.size
    and every k, windfall in windfalls {
      windfall.is_bare == almonds[k].has_fallen and windfall.fits(ticks)
    }
}

pub spec fn Books.balance_in(self, market: Market) -> Bool {
  @balance(market.almonds.items(), market.cells.items(), market.tick)
}

// Opens the books of a market that starts with these cells and almonds.
pub fn Books.new(cells: [Cell], almonds: [Almond]) -> Books {
  claim result.balance(almonds, cells, 0)

  var accounts = List<Account>(), began_with = [0; tree_count]
  for place, here in cells {
    invariant balance.lists_the_roots(accounts, cells[..place])
    invariant every account in accounts { account.fits(0) }
    invariant every one: TreeId {
      began_with[one] == holding.in_roots(one, cells[..place])
        and balance.intake(one, accounts) == 0
    }

    tree = here.tree else continue
    accounts.push(Account { place, tree })
    began_with[Int(tree)] += here.purse.phosphorus
  }

  for number, fruit in almonds {
    invariant every one: TreeId {
      began_with[one] == holding.held(one, almonds[..number], cells)
    }

    began_with[Int(almond.tree_of(number))] += fruit.on_the_bough()
  }

  Books {
    began_with,
    accounts: gpu.Buffer.of(accounts),
    windfalls: gpu.Buffer.of(almonds.map(fruit => Windfall { is_bare: fruit.has_fallen })),
  }
}

// Enters the tick that the market has just had.
pub fn Books.write_up(edit self, market: Market) {
  claim @has_entered(market, old self)

  (round, crop) = (market.last_round(), market.almonds.items())
  @accounts.each((_, edit account) => account.enter(round))
  @windfalls.each((number, edit windfall) => {
    if crop.get(number) is some(fruit) { windfall.enter(fruit) }
  })
}

spec fn Books.has_entered(self, market: Market, earlier: Books) -> Bool {
  (round, crop) = (market.last_round(), market.almonds.items())
  @began_with == earlier.began_with
    and (@accounts.size, @windfalls.size) == (earlier.accounts.size, earlier.windfalls.size)
    and (every k, was in earlier.accounts.items() { @accounts.items()[k].has_entered(round, was) })
    and every k, was in earlier.windfalls.items() {
      k >= crop.size or @windfalls.items()[k].has_entered(crop[k], was, round.tick)
    }
}

spec fn Windfall.fits(self, ticks: Int) -> Bool {
  0 <= @almonds <= ticks and 0 <= @grains <= ticks * (1 << 32)
}

spec fn Windfall.has_entered(self, fruit: Almond, was: Windfall, tick: Int) -> Bool {
  if tick >= most_ticks or not was.fits(tick) { return true }
  (almonds, grains) = if fruit.has_fallen and not was.is_bare {
    (1, Int(fruit.lump.phosphorus))
  } else {
    (0, 0)
  }

  (@almonds, @grains, @is_bare) == (was.almonds + almonds, was.grains + grains, fruit.has_fallen)
}

fn Windfall.enter(edit self, fruit: Almond) {
  if fruit.has_fallen and not @is_bare {
    (@almonds, @grains) = (@almonds +% 1, @grains +% Int(fruit.lump.phosphorus))
  }

  @is_bare = fruit.has_fallen
}

pub proof fn Books.outlast_gardening(self, market: Market, before: Market) {
  require market.almonds.items() == before.almonds.items()
  require market.tick == before.tick, market.cells.size == before.cells.size
  require every k, was in before.cells.items() {
    here = market.cells.items()[k]
    here.tree == was.tree and (was.tree is none or here.purse == was.purse)
  }

  claim if @balance_in(before) { @balance_in(market) }

  if not @balance_in(before) { return }
  holding.roots_are_untouched(market.cells.items(), before.cells.items())
}

pub proof fn Books.keep_up(self, market: Market, earlier: Books, before: Market) {
  require @has_entered(market, earlier), market.follows(before)
  claim if earlier.balance_in(before) and before.tick < most_ticks { @balance_in(market) }

  if not earlier.balance_in(before) or before.tick >= most_ticks { return }
  (accounts, were) = (@accounts.items(), earlier.accounts.items())
  (cells, tended) = (market.cells.items(), market.last_round().cells)
  (almonds, crop) = (market.almonds.items(), before.almonds.items())
  balance.trees_are_all_that_matter(were, tended, before.cells.items())
  balance.each_has_a_root(were, tended)
  prove every tree: TreeId {
    balance.lists_the_roots(accounts, cells)
      and @began_with[tree]
          + balance.intake(tree, accounts)
          - balance.dropped(tree, @windfalls.items())
        == holding.held(tree, almonds, cells)
  } by {
    balance.accounts_keep_up(tree, accounts, cells, were, tended)
    balance.windfalls_keep_up(tree, @windfalls.items(), almonds, earlier.windfalls.items(), crop)
  }
}
