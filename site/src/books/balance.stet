// What it means for the books to balance, and why a tick keeps them so. None of this runs.
import ../rules/almond { Almond }
import ../rules/cell { Cell, TreeId }
import ../rules/holding { in_crop, in_roots, is_of }
import ./account { Account }
import ./books { Windfall }

// Whether there's one account for each root, in order, and no other.
pub spec fn lists_the_roots(accounts: [Account], cells: [Cell]) -> Bool {
  here = cells.last() else return accounts.is_empty()
  earlier = cells[..cells.size - 1]
  if here.tree is none { return lists_the_roots(accounts, earlier) }
  account = accounts.last() else return false
  account.place == earlier.size
    and here.tree == account.tree
    and lists_the_roots(accounts[..accounts.size - 1], earlier)
}

pub proof fn each_has_a_root(accounts: [Account], cells: [Cell]) {
  require lists_the_roots(accounts, cells)
  claim every account in accounts {
    account.place < cells.size and cells[account.place].is_root()
  }

  decreases cells.size

  if cells.is_empty() { return }
  place = cells.size - 1
  count = if cells[place].is_root() { accounts.size - 1 } else { accounts.size }
  each_has_a_root(accounts[..count], cells[..place])
}

pub proof fn trees_are_all_that_matter(accounts: [Account], cells: [Cell], before: [Cell]) {
  require lists_the_roots(accounts, before), cells.size == before.size
  require every k, was in before { cells[k].tree == was.tree }
  claim lists_the_roots(accounts, cells)
  decreases cells.size

  if cells.is_empty() { return }
  place = cells.size - 1
  count = if cells[place].is_root() { accounts.size - 1 } else { accounts.size }
  trees_are_all_that_matter(accounts[..count], cells[..place], before[..place])
}

// What a tree has bought and had spilled on it, less what it has sold.
pub spec fn intake(tree: TreeId, accounts: [Account]) -> Int {
  accounts.sum(account => if account.tree == tree { account.intake() } else { 0 })
}

pub spec fn dropped(tree: TreeId, windfalls: [Windfall]) -> Int {
  range_list(0, windfalls.size).sum(k => if is_of(tree, k) { windfalls[k].grains } else { 0 })
}

// If each root's account has moved by what its phosphorus has, then so has each tree's sum of them.
pub proof fn accounts_keep_up(
  tree: TreeId,
  accounts: [Account],
  cells: [Cell],
  accounts_before: [Account],
  cells_before: [Cell],
) {
  require lists_the_roots(accounts_before, cells_before)
  require accounts.size == accounts_before.size, cells.size == cells_before.size
  require every k, was in cells_before { cells[k].tree == was.tree }
  require every k, was in accounts_before {
    (accounts[k].place, accounts[k].tree) == (was.place, was.tree)
      and if was.place < cells.size and cells[was.place].is_root() {
        accounts[k].intake() - was.intake()
          == cells[was.place].purse.phosphorus - cells_before[was.place].purse.phosphorus
      }
  }

  claim lists_the_roots(accounts, cells)
  claim intake(tree, accounts) - intake(tree, accounts_before)
    == in_roots(tree, cells) - in_roots(tree, cells_before)
  decreases cells.size

  if cells.is_empty() { return }
  place = cells.size - 1
  count = if cells[place].is_root() { accounts.size - 1 } else { accounts.size }
  accounts_keep_up(
    tree,
    accounts[..count],
    cells[..place],
    accounts_before[..count],
    cells_before[..place],
  )
}

// What has been entered as dropped is just what has left the boughs.
pub proof fn windfalls_keep_up(
  tree: TreeId,
  windfalls: [Windfall],
  almonds: [Almond],
  windfalls_before: [Windfall],
  almonds_before: [Almond],
) {
  require windfalls.size == almonds.size == windfalls_before.size == almonds_before.size
  require every k, fruit in almonds {
    has_just_fallen = fruit.has_fallen and not almonds_before[k].has_fallen
    windfalls[k].grains - windfalls_before[k].grains
      == if has_just_fallen { fruit.lump.phosphorus } else { 0 }
  }

  claim dropped(tree, windfalls) - dropped(tree, windfalls_before)
    == in_crop(tree, almonds, almonds_before) - in_crop(tree, almonds, almonds)
}
