// What it takes to make a thread or a connection. None of this runs: it's what the code is held to.
import ./cell { Cell }
import ./lattice { Way, neighbor }
import ./tip { Tip, first_meal, growth_cost }

// Whether a living thread has a stem or a graft that leads that way.
pub spec fn has_tie(here: Cell, way: Way) -> Bool {
  here.thread.vigor > 0 and (here.thread.stem == way or here.thread.graft == way)
}

// Whether a cell has no thread or connection that it didn't have before.
pub spec fn nothing_is_new(here: Cell, was: Cell) -> Bool {
  (here.thread.vigor == 0 or was.thread.vigor > 0)
    and every way: Way { has_tie(was, way) or not has_tie(here, way) }
}

// A tie to a dead thread would join the next one to grow there, for free.
pub spec fn has_no_dead_tie(here: Cell, place: u32, before: [Cell]) -> Bool {
  every way: Way {
    not has_tie(here, way) or cell.at(before, neighbor(place, way)).thread.vigor > 0
  }
}

// Whether every thread and connection that's new after a tick was paid for by one of the tips.
pub spec fn all_is_paid_for(
  cells: [Cell],
  before: [Cell],
  tips: [Tip],
  tips_before: [Tip],
) -> Bool {
  every place: u32 {
    (here, was) = (cell.at(cells, place), cell.at(before, place))
    has_no_dead_tie(here, place, before)
      and (nothing_is_new(here, was) or any k, tip in tips_before {
        tip.target() == place and paid_for(tips[k], tip, here, was)
      })
  }
}

// Whether a tip paid the full price for what's new in the cell that it wanted. A new connection
// leads back to where the tip came from, and nothing grows in a trench.
pub spec fn paid_for(tip: Tip, tip_was: Tip, here: Cell, was: Cell) -> Bool {
  has_grown =
    tip.at == tip_was.target() and tip_was.purse.sugar - tip.purse.sugar == growth_cost > 0
  was.trench == 0 and (has_grown or (was.is_root() and woke(tip, tip_was))) and every way: Way {
    if has_tie(here, way) and not has_tie(was, way) {
      has_grown and neighbor(tip.at, way) == tip_was.at
    }
  }
}

// A spore that wakes pays the same price, out of its first meal.
spec fn woke(tip: Tip, was: Tip) -> Bool {
  was.errand == :spore and tip.purse.sugar == was.purse.sugar + first_meal - growth_cost
}

// Whether the first and last columns have no root and no thread, and no tip is reaching into them.
// A thread there could join the end of one row to the start of the next.
pub spec fn keeps_off_the_margins(cells: [Cell], tips: [Tip]) -> Bool {
  (every place: u32 {
    here = cell.at(cells, place)
    if lattice.is_margin(place) { here.tree is none and here.thread.vigor == 0 }
  }) and every tip in tips { reaches_inside(tip) }
}

pub spec fn reaches_inside(tip: Tip) -> Bool {
  tip.reaching is none or not lattice.is_margin(tip.target())
}
