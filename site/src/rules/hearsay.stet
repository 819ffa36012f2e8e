// What a cell may know after a tick. None of this runs: it's what the code is held to. It spells
// out connections and offers for itself, so that a slip in is_joined or in a posted_ function can't
// change both the code and its claim.
import ./cell { Cell, News }
import ./growing { has_tie }
import ./lattice { Way, neighbor }

// News loses between these amounts in going from one cell to the next. The least is all that puts
// an end to old news that's going round a loop of thread.
const least_fading = 30
const most_fading = 160

// Whether two living threads are tied together, from either end. `other` lies that way from `here`.
pub spec fn are_connected(here: Cell, other: Cell, way: Way) -> Bool {
  here.thread.vigor > 0
    and other.thread.vigor > 0
    and (has_tie(here, way) or has_tie(other, Way((way + 4) % 8)))
}

// Whether the news has gone one cell farther along the threads, and nowhere else.
pub spec fn has_spread(cells: [Cell], before: [Cell]) -> Bool {
  cells.size == before.size and every place, here in cells {
    knows_honestly(here, before[place], u32.wrap(place), before)
      and every way: Way { has_heard(here, u32.wrap(place), way, before) }
  }
}

// Whether a cell at `place`, which used to be `was`, has come by all of its news honestly.
pub spec fn knows_honestly(here: Cell, was: Cell, place: u32, before: [Cell]) -> Bool {
  if here.thread.vigor == 0 {
    return here.demand == News {} and here.supply == News {} and here.frontier == News {}
  }

  is_honest(here, own_demand(here), place, before, c => c.demand)
    and is_honest(here, own_supply(here), place, before, c => c.supply)
    and is_honest(here, own_frontier(here, was), place, before, c => c.frontier)
}

// A piece of news is either the cell's own offer, or is better than that and is fainter than what a
// connected neighbor knew.
spec fn is_honest(
  here: Cell,
  own: Int,
  place: u32,
  before: [Cell],
  topic: fn(Cell) -> News,
) -> Bool {
  way = topic(here).from else return topic(here).strength == own
  teller = cell.at(before, neighbor(place, way))
  are_connected(here, teller, way)
    and own < topic(here).strength <= topic(teller).strength - least_fading
}

// Whether a cell has heard all that it should from its neighbor in one direction.
pub spec fn has_heard(here: Cell, place: u32, way: Way, before: [Cell]) -> Bool {
  teller = cell.at(before, neighbor(place, way))
  if not are_connected(here, teller, way) { return true }
  keeps_up(here.demand, teller.demand, way)
    and keeps_up(here.supply, teller.supply, way)
    and keeps_up(here.frontier, teller.frontier, way)
}

// What a cell knows is nearly as good as what it was told, unless that was its own echo.
spec fn keeps_up(known: News, told: News, way: Way) -> Bool {
  told.from == Way((way + 4) % 8) or known.strength >= told.strength - most_fading
}

pub spec fn own_demand(here: Cell) -> Int {
  if here.tree is none { 0 } else { volume(here.purse.bid()) }
}

pub spec fn own_supply(here: Cell) -> Int {
  (grains, sharers) = (here.purse.phosphorus, 4 + here.crowd)
  if here.tree is not none and here.purse.ask() > 2 { return 0 }
  if here.is_on_sale { return volume(500 * grains / sharers) }
  max(volume((grains + 8) / 3 / sharers) - 12_000, 0)
}

// A thread calls scouts if it was new or a loose end, and is well fed, uncrowded and in poor soil.
pub spec fn own_frontier(here: Cell, was: Cell) -> Int {
  is_an_end = was.thread.vigor == 0 or was.thread.is_loose_end
  is_calling = here.thread.vigor >= 400 and here.crowd <= 30 and here.purse.phosphorus == 0
  remoteness = min(max(60_000 - was.demand.strength, 0), 30_000)
  if is_an_end and is_calling { 20_000 + remoteness * 3 / 2 } else { 0 }
}

spec fn volume(amount: Int) -> Int {
  if amount <= 0 {
    0
  } else {
    25_000 + 40_000 * min(amount, 1000) / (min(amount, 1000) + 12)
  }
}

pub proof fn ignores_old_purses(cells: [Cell], tended: [Cell], before: [Cell]) {
  require has_spread(cells, tended), tended.size == before.size
  require every k, was in before {
    tended[k] == Cell { ..was, purse: tended[k].purse, is_on_sale: tended[k].is_on_sale }
  }

  claim has_spread(cells, before)
}
