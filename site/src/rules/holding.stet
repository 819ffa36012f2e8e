// How much phosphorus each tree holds. None of this runs: it's what the code is held to.
import ./almond { Almond, per_tree }
import ./cell { Cell, TreeId, tree_count }

pub spec fn in_roots(tree: TreeId, cells: [Cell]) -> Int {
  cells.sum(here => if here.tree == tree { Int(here.purse.phosphorus) } else { 0 })
}

pub spec fn is_of(tree: TreeId, number: Int) -> Bool { number / per_tree % tree_count == tree }

// What's in a tree's almonds that are hanging, or were hanging `before` and have just fallen.
pub spec fn in_crop(tree: TreeId, almonds: [Almond], before: [Almond]) -> Int {
  range_list(0, before.size)
    .sum(k => if is_of(tree, k) { in_almond(almonds[k], before[k]) } else { 0 })
}

pub spec fn in_almond(almond: Almond, was: Almond) -> Int {
  if almond.has_fallen and was.has_fallen { 0 } else { almond.lump.phosphorus }
}

// What's in a tree's roots and hanging almonds.
pub spec fn held(tree: TreeId, almonds: [Almond], cells: [Cell]) -> Int {
  in_roots(tree, cells) + in_crop(tree, almonds, almonds)
}

// Whether each tree has just what it had, counting any almond that has only now fallen from it.
pub spec fn keeps_to_its_tree(
  almonds: [Almond],
  cells: [Cell],
  almonds_before: [Almond],
  cells_before: [Cell],
) -> Bool {
  almonds.size == almonds_before.size and every tree: TreeId {
    in_roots(tree, cells) + in_crop(tree, almonds, almonds_before)
      == held(tree, almonds_before, cells_before)
  }
}

pub proof fn one_almond_changes(number: Int, almonds: [Almond], before: [Almond], start: [Almond]) {
  require 0 <= number < before.size, start.size == before.size
  require almonds == before.with_item_at(number, almonds[number])

  spec gained = in_almond(almonds[number], start[number]) - in_almond(before[number], start[number])
  claim every tree: TreeId {
    in_crop(tree, almonds, start)
      == in_crop(tree, before, start) + if is_of(tree, number) { gained } else { 0 }
  }
}

pub proof fn roots_are_untouched(cells: [Cell], before: [Cell]) {
  require cells.size == before.size
  require every k, was in before {
    cells[k].tree == was.tree
      and (was.tree is none or cells[k].purse.phosphorus == was.purse.phosphorus)
  }

  claim every tree: TreeId { in_roots(tree, cells) == in_roots(tree, before) }
}
