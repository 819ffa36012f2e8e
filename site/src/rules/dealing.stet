// What may pass between a tip and a cell. None of this runs: it's what the code is held to.
import ./cell { Cell }
import ./sunlight { Light }
import ./thread { vigor_per_grain }
import ./tip { Tip, brimming, first_meal, growth_cost }
import ./trade { Purse, is_agreed }

// Whether a meeting was fair. Whatever one side lost the other has, apart from the sugar that the
// tip fed to the thread. That's the price of growing, or a toll of at most half of its sugar.
pub spec fn is_fair_meeting(tip: Tip, tip_was: Tip, here: Cell, was: Cell) -> Bool {
  grains = tip_was.purse.phosphorus - tip.purse.phosphorus
  pay = was.purse.sugar - here.purse.sugar
  fed = tip_was.purse.sugar + pay - tip.purse.sugar
  (here.tree, here.trench) == (was.tree, was.trench)
    and here.purse.phosphorus == was.purse.phosphorus + grains
    and here.thread.vigor == was.thread.vigor + fed * vigor_per_grain
    and (0 <= fed <= tip.purse.sugar + 1 or (fed == growth_cost and grains == 0))
    and may_exchange(grains, pay, tip_was, was)
}

// `grains` go from the tip to the cell, and `pay` comes back. Either is negative if it's reversed.
spec fn may_exchange(grains: Int, pay: Int, tip: Tip, here: Cell) -> Bool {
  if tip.errand == :spore {
    is_woken = here.is_root() and here.purse.sugar >= brimming and pay == first_meal
    return if grains == 0 { pay == 0 or is_woken } else { grains > 0 and pay == 0 }
  }

  if not here.is_root() { return grains <= 0 and pay == 0 }
  is_agreed(grains, pay, tip.purse, here.purse) or is_agreed(-grains, -pay, here.purse, tip.purse)
}

// Whether a tip still has all that it had. One that gives up loses its sugar, but it only gives up
// if its thread is dead, it has heard of no buyer, or it's too poor to grow.
pub spec fn keeps_its_purse(tip: Tip, was: Tip, cells: [Cell]) -> Bool {
  here = cell.at(cells, was.at)
  is_hopeless = here.thread.vigor == 0 or here.demand.strength == 0 or was.purse.sugar < growth_cost
  tip.purse == was.purse
    or (is_hopeless and tip.errand == :spore and tip.purse == Purse { ..was.purse, sugar: 0 })
}

// Whether only time has touched a cell. The sun may have added a little sugar, or a tree with more
// than its light supports may have burned a little. Any thread is thinner, and a trench may
// have filled in by one.
pub spec fn only_weathers(here: Cell, was: Cell, light: Light) -> Bool {
  gained = here.purse.sugar - was.purse.sugar
  here.tree == was.tree
    and here.purse.phosphorus == was.purse.phosphorus
    and -sunlight.upkeep(was, light) <= gained <= sunlight.allowance(was, light)
    and (here.thread.vigor < was.thread.vigor or here.thread.vigor == 0)
    and was.trench - 1 <= here.trench <= was.trench
}

// Whether a living tip has parted with phosphorus only at a root, and after any toll still has half
// of its sugar and of the price that it asked.
pub spec fn was_not_robbed(tip: Tip, was: Tip, cells: [Cell]) -> Bool {
  grains = was.purse.phosphorus - tip.purse.phosphorus
  if was.errand == :spore or grains <= 0 { return true }
  cell.at(cells, was.target()).is_root()
    and tip.purse.sugar >= (was.purse.sugar + grains * was.purse.ask()) / 2
}

// A spore spills its load for nothing, even into a root. So a tip that has one may become a spore
// only if its thread is dead or it has heard of no buyer, however poor it is.
pub spec fn holds_on_to_its_load(tip: Tip, was: Tip, cells: [Cell]) -> Bool {
  here = cell.at(cells, was.at)
  if was.errand != :spore and tip.errand == :spore and tip.purse.phosphorus > 0 {
    here.thread.vigor == 0 or here.demand.strength == 0
  }
}

// Whether a tip that came to `place` has the grains that went from there, and less sugar for each.
pub spec fn found_a_buyer(grains: Int, place: Int, tips: [Tip], before: [Tip]) -> Bool {
  any k, was in before {
    was.target() == place
      and tips[k].purse.phosphorus >= was.purse.phosphorus + grains
      and tips[k].purse.sugar <= was.purse.sugar - grains
  }
}
