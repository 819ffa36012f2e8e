// Where a tip goes next. It knows only the news in its own cell, and the feel of the soil nearby.
import ./cell { Cell, News }
import ./dealing
import ./dice { Dice }
import ./growing
import ./hearsay
import ./lattice { Heading, Spot, Way }
import ./tip { Errand, Tip, full_load, growth_cost }
import ./trade { Purse }

// Soil with this much phosphorus is worth growing into, however crowded it is.
const rich_soil = 8

// No pocket sounds as good as this. A scout that hears it drops its search, and joins the buyers.
const nearby_sale = 57_000

// Whether a tip has stayed where it was, or has gone one cell along a thread.
pub spec fn keeps_to_threads(from: u32, to: Tip, cells: [Cell]) -> Bool {
  way = to.came else return to.at == from
  to.at == lattice.neighbor(from, way)
    and hearsay.are_connected(cell.at(cells, from), cell.at(cells, to.at), way)
}

// Whether a tip has spent a whole tick on the threads, or on growing one, unless it's an empty
// spore.
pub spec fn has_no_shortcut(tip: Tip, was: Tip, cells: [Cell]) -> Bool {
  has_grown = tip.at == was.target() and tip.purse.sugar == was.purse.sugar - growth_cost
  keeps_to_threads(was.at, tip, cells)
    or has_grown
    or (tip.errand == :spore and tip.purse == Purse {})
}

// `roots` lists the cells that have a root in them.
pub inline fn steer(edit tip: Tip, cells: [Cell], roots: [u32], edit dice: Dice) {
  claim dealing.keeps_its_purse(tip, old tip, cells)
  claim dealing.holds_on_to_its_load(tip, old tip, cells)
  claim keeps_to_threads(old tip.at, tip, cells) or (tip.errand == :spore and tip.purse == Purse {})
  claim growing.reaches_inside(tip)

  came = tip.came.take()
  tip.reaching = none
  here = cell.at(cells, tip.at)
  if tip.errand == :spore {
    // The soil is full of spores, so an empty one may turn up beside any root.
    if tip.purse == Purse {} { tip.at = cell.any_root(roots, edit dice) }
    return
  }

  tip.errand = next_errand(tip, here, edit dice)
  if tip.errand == :spore {
    tip.purse.sugar = 0
    return
  }

  news = news_for(tip.errand, here)
  mind_the_crowd(edit tip, here.crowd, news, edit dice)
  if sprout(edit tip, here, cells, edit dice) { return }

  is_at_the_front = tip.errand == :scout and news.from is none
  if tip.roaming > 0 or news.strength == 0 or is_at_the_front {
    explore(edit tip, came, here, cells, edit dice)
  } else if news.from is some(way) and walk(edit tip, here, way, cells) {
    tip.heading = lattice.heading_of(way)
  }
}

fn next_errand(tip: Tip, here: Cell, edit dice: Dice) -> Errand {
  (load, can_grow) = (tip.purse.phosphorus, tip.purse.sugar >= growth_cost)

  // A tip that has nothing, or that has heard of no buyer, gives up sooner or later.
  is_hopeless = here.demand.strength == 0 or (load == 0 and not can_grow)
  if not here.thread.is_alive() or (is_hopeless and dice.one_in(150)) { return :spore }
  if load >= full_load { return :sell }

  hears_a_sale = here.supply.strength > nearby_sale
  trading = if load > 0 { Errand.sell } else { Errand.fetch }
  match tip.errand {
    :sell if load == 0 => after_a_sale(edit dice)
    :retire if not can_grow => if load > 0 { :sell } else { :spore }
    :scout if not can_grow or dice.one_in(500) or hears_a_sale => trading
    :fetch if load > 0 and dice.one_in(60) => :sell
    :fetch if can_grow and (here.supply.strength == 0 or dice.one_in(400)) => :scout
    else => tip.errand
  }
}

// Every tree has some root that bids well, so news alone never draws tips from a crowded tree to a
// hungry one. Retiring does, since a spore wakes wherever there's sugar going unsold.
fn after_a_sale(edit dice: Dice) -> Errand {
  match dice.below(6) {
    0 => :retire
    1 => :scout
    else => :fetch
  }
}

fn news_for(errand: Errand, here: Cell) -> News {
  match errand {
    :sell => here.demand
    :fetch => here.supply
    else => here.frontier
  }
}

// Tips that all follow the same news would pile up in one cell. So those in a crush, or in a long
// queue for the deal itself, go their own ways for a while.
fn mind_the_crowd(edit tip: Tip, crowd: u8, news: News, edit dice: Dice) {
  room: u32 = if news.from is none { 3 } else { 100 }
  if tip.roaming > 0 {
    tip.roaming -= 1
  } else if dice.below(u32(crowd) + 1) > room or dice.one_in(400) {
    (tip.roaming, tip.heading) = (u8(dice.below(64)), u8.wrap(dice.roll()))
  }
}

// Goes to a neighbor, if a thread leads there.
inline fn walk(edit tip: Tip, here: Cell, way: Way, cells: [Cell]) -> ignorable Bool {
  there = lattice.neighbor(tip.at, way)
  if not here.thread.is_joined(cell.at(cells, there).thread, way) { return false }
  (tip.at, tip.came) = (there, way)
  true
}

// The turns that an explorer tries, in eighths of a circle, from the gentlest.
const turns: [u8; 5] = [0, 1, 7, 2, 6]

// An explorer holds its course along the threads, and grows where they run out.
inline fn explore(edit tip: Tip, came: Way?, here: Cell, cells: [Cell], edit dice: Dice) {
  ahead = lattice.nearest_way(tip.heading +% u8(dice.below(49)) -% 24)
  for turn in turns {
    way = (ahead + turn) % 8
    if came != lattice.opposite(way) and walk(edit tip, here, way, cells) {
      tip.heading +%= u8.wrap(lattice.turn_between(tip.heading, lattice.heading_of(way)) / 24)
      return
    }
  }

  // Every tip at this end bends it the same way, so that together they grow one thread.
  var lie = Dice.new(tip.at, u32(here.thread.heading))
  onward = here.thread.heading +% u8(lie.below(21)) -% 10
  if here.thread.is_loose_end and not dice.one_in(8) and reach(edit tip, here, onward, cells) {
    return
  }

  tip.heading = u8.wrap(dice.roll())
}

// Tries to start a new thread from the side of this one.
inline fn sprout(edit tip: Tip, here: Cell, cells: [Cell], edit dice: Dice) -> Bool {
  match tip.errand {
    :scout => dice.one_in(4) and branch(edit tip, here, cells)
    :fetch => here.crowd > 2 and burrow(edit tip, here, cells, edit dice)
    else => false
  }
}

// A thread has a bud every few cells, which can sprout if the soil in front of it is empty.
inline fn branch(edit tip: Tip, here: Cell, cells: [Cell]) -> Bool {
  var bud = Dice.new(tip.at, u32(here.thread.heading))
  if not bud.one_in(4) { return false }
  angle = u8(26 + bud.below(28))
  heading = if bud.one_in(2) { here.thread.heading +% angle } else { here.thread.heading -% angle }
  has_room(tip.at, here.thread.spot, heading, cells) and reach(edit tip, here, heading, cells)
}

inline fn has_room(from: u32, start: Spot, heading: Heading, cells: [Cell]) -> Bool {
  var place = from, spot = start
  for _ in 0..4 {
    stride = lattice.stride(spot, heading)
    (place, spot) = (lattice.neighbor(place, stride.way), stride.spot)

    // What comes after the margin is the far side of the soil, which a bud can't feel.
    if lattice.is_margin(place) { return true }
  }

  for way in lattice.ways {
    if cell.at(cells, lattice.neighbor(place, way)).thread.is_alive() { return false }
  }

  true
}

// Fetchers that are crowded at a find spread into the rich soil around it.
inline fn burrow(edit tip: Tip, here: Cell, cells: [Cell], edit dice: Dice) -> Bool {
  heading = u8.wrap(dice.roll())
  there = cell.at(cells, lattice.neighbor(tip.at, lattice.stride(here.thread.spot, heading).way))
  is_worth_it = there.purse.phosphorus >= rich_soil and not there.is_root()
  is_worth_it and not there.thread.is_alive() and reach(edit tip, here, heading, cells)
}

// Plans to grow, which the cell that's grown into has yet to allow.
inline fn reach(edit tip: Tip, here: Cell, heading: Heading, cells: [Cell]) -> ignorable Bool {
  stride = lattice.stride(here.thread.spot, heading)
  there = lattice.neighbor(tip.at, stride.way)
  is_open =
    Int(there) < cells.size and not lattice.is_margin(there) and cell.at(cells, there).trench == 0
  if tip.purse.sugar < growth_cost or not is_open { return false }

  (tip.reaching, tip.heading) = (stride, heading)
  true
}
