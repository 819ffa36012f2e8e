// What may pass between a tip and a cell. None of this runs: it's what the code is held to.
import ./cell { Cell }
import ./thread { vigor_per_grain }
import ./tip { Tip, brimming, first_meal, growth_cost }
import ./trade { is_agreed }

// Whether a meeting was fair. Whatever one side lost the other has, apart from the sugar that the
// tip fed to the thread. That's the price of growing, or a toll of at most half of its sugar.
pub spec fn is_fair_meeting(tip: Tip, tip_was: Tip, here: Cell, was: Cell) -> Bool {
  grains = tip_was.purse.phosphorus - tip.purse.phosphorus
  pay = was.purse.sugar - here.purse.sugar
  fed = tip_was.purse.sugar + pay - tip.purse.sugar
  here.purse.phosphorus == was.purse.phosphorus + grains
    and here.thread.vigor == was.thread.vigor + fed * vigor_per_grain
    and (0 <= fed <= tip.purse.sugar + 1 or (fed == growth_cost and grains == 0))
    and may_exchange(grains, pay, tip_was, was)
}

// `grains` go from the tip to the cell, and `pay` comes back. Either is negative if it's reversed.
spec fn may_exchange(grains: Int, pay: Int, tip: Tip, here: Cell) -> Bool {
  if tip.errand == :spore {
    is_woken = here.is_root() and here.purse.sugar >= brimming and pay == first_meal
    return if grains == 0 { pay == 0 or is_woken } else { grains > 0 and pay == 0 }
  }

  if not here.is_root() { return grains <= 0 and pay == 0 }
  is_agreed(grains, pay, tip.purse, here.purse) or is_agreed(-grains, -pay, here.purse, tip.purse)
}
