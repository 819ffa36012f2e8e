// How news of prices spreads: one cell a tick, along connected threads only, fading as it goes.
import ./cell { Cell, News }
import ./growing
import ./hearsay
import ./lattice { Way }
import ./thread { Thread }

// Brings a cell's news up to date from its neighbors, as they were a tick ago.
pub inline fn listen(edit here: Cell, place: u32, before: [Cell]) {
  claim hearsay.knows_honestly(here, old here, place, before)
  claim every way: Way { hearsay.has_heard(here, place, way, before) }
  claim growing.has_no_dead_tie(here, place, before)
  claim here.purse == old here.purse and here.tree == old here.tree
  claim here.thread.vigor == old here.thread.vigor
  claim here.thread.stem is none or here.thread.stem == old here.thread.stem
  claim here.thread.graft is none or here.thread.graft == old here.thread.graft

  if not here.thread.is_alive() {
    here = Cell { purse: here.purse, tree: here.tree, trench: here.trench }
    return
  }

  here.thread.stem = living(here.thread.stem, place, before)
  here.thread.graft = living(here.thread.graft, place, before)

  // This one goes first, since it depends on the demand that the cell knew of.
  here.frontier = News { strength: here.posted_frontier() }
  here.demand = News { strength: here.posted_demand() }
  here.supply = News { strength: here.posted_supply() }

  var joints: u8 = 0
  for done, way in lattice.ways {
    invariant hearsay.knows_honestly(here, old here, place, before)
    invariant every earlier: Way {
      earlier >= done or hearsay.has_heard(here, place, earlier, before)
    }

    other = cell.at(before, lattice.neighbor(place, way))
    if not here.thread.is_joined(other.thread, way) { continue }
    loss = fading(here.thread, way)
    here.demand = better(here.demand, other.demand, way, loss)
    here.supply = better(here.supply, other.supply, way, loss)
    here.frontier = better(here.frontier, other.frontier, way, loss)
    joints += 1
  }

  here.thread.is_loose_end = joints < 2
}

// A tie to a dead thread is forgotten, or it would join the next thread to grow there for free.
inline fn living(tie: Way?, place: u32, before: [Cell]) -> Way? {
  way = try tie
  if cell.at(before, lattice.neighbor(place, way)).thread.is_alive() { way } else { none }
}

// A thick cord loses less of the news than a hair does. So tips prefer it, and thicken it further.
fn fading(thread: Thread, way: Way) -> u16 {
  claim result >= 30

  straight = u16(30 + 1_200_000 / (min(thread.vigor, 1_000_000) + 15_000))
  if lattice.is_diagonal(way) { straight * 7 / 5 } else { straight }
}

// A cell ignores the echo of its own news, so word of a deal that's gone soon dies out, unless the
// threads make a loop. It goes round that until it has faded.
fn better(known: News, heard: News, way: Way, loss: u16) -> News {
  if heard.from == lattice.opposite(way) or heard.strength <= loss { return known }
  if heard.strength - loss <= known.strength { return known }
  News { strength: heard.strength - loss, from: way }
}
