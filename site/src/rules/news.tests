import ./trade { Purse }
import ./cell { TreeId }

const west = Way(4)

// A root at each end of a thread, which runs along the top row from column 1 to column 20.
fn thread_between(left: Purse, right: Purse) -> List<Cell> {
  var cells = List.filled(lattice.width * 2, Cell {})
  for column in 1..=20 { cells[column].thread = Thread { vigor: 1000, stem: west } }
  (cells[1].tree, cells[1].purse) = (TreeId(0), left)
  (cells[20].tree, cells[20].purse) = (TreeId(1), right)
  cells
}

fn spread(edit cells: List<Cell>, ticks: Int) {
  for _ in 0..ticks {
    before = copy cells
    for place in 0..cells.size { listen(edit cells[place], u32(place), before) }
  }
}

const generous = Purse { sugar: 900 }
const stingy = Purse { sugar: 10 }

test "news moves one cell a tick, and points back the way it came" {
  var cells = thread_between(generous, Purse {})
  spread(edit cells, 10)
  expect cells[1].demand == News { strength: cells[1].posted_demand() }
  expect cells[10].demand.from == west and cells[10].demand.strength < cells[9].demand.strength
  expect cells[11].demand == News {}
}

test "word of a generous root reaches a stingy one's doorstep, and turns when they swap" {
  var cells = thread_between(generous, stingy)
  spread(edit cells, 25)
  expect cells[2..=20].all(c => c.demand.from == west)

  (cells[1].purse, cells[20].purse) = (stingy, generous)
  spread(edit cells, 45)
  expect cells[1..20].all(c => c.demand.from == Way(0))
}

test "news doesn't jump to a thread that only lies alongside" {
  var cells = thread_between(generous, stingy)
  for column in 1..=20 {
    cells[lattice.width + column].thread = Thread { vigor: 1000, stem: west }
  }

  spread(edit cells, 25)
  expect cells[lattice.width..].all(c => c.demand == News {})
}

test "beyond a cut, old news dies out" {
  var cells = thread_between(generous, Purse {})
  spread(edit cells, 25)
  cells[10].thread.vigor = 0
  spread(edit cells, 12)
  expect cells[9].demand.strength > 0
  expect cells[10..].all(c => c.demand == News {})
  expect cells[11].thread.stem is none and cells[11].thread.is_loose_end
}

test "in a loop of thread, word of a buyer that's gone fades out within 75 seconds" {
  set_time_limit(2m)
  var cells = thread_between(generous, Purse {})
  cells[lattice.width + 15].thread = Thread { vigor: 1000, stem: 6, graft: 7 }
  for edit here in cells {
    if here.thread.is_alive() { here.thread.vigor = 1_000_000 }
  }

  spread(edit cells, 25)
  expect cells[15].demand.strength > 50_000
  cells[10].thread.vigor = 0
  spread(edit cells, 75 * 30)
  expect cells[10..].all(c => c.demand == News {})
}

test "rich soil is advertised, and so is a root's phosphorus if it's short of sugar" {
  expect Cell { purse: Purse { phosphorus: 40 } }.posted_supply() > 0
  expect Cell { tree: TreeId(0), purse: Purse { sugar: 10, phosphorus: 40 } }.posted_supply() > 0
  expect Cell { tree: TreeId(0), purse: Purse { sugar: 400, phosphorus: 40 } }.posted_supply() == 0
}

test "a sale sounds better than any soil, for as long as the root has a load to sell" (
  soil: Purse,
) {
  sale = Cell { tree: TreeId(0), is_on_sale: true, purse: Purse { phosphorus: 4 } }
  expect sale.posted_supply() > Int(Cell { purse: soil }.posted_supply()) + 10_000
  expect Cell { ..sale, purse: Purse {} }.posted_supply() == 0
}

test "a growing end calls scouts, and calls louder far from the market" {
  near = Cell { thread: Thread { vigor: 700 }, demand: News { strength: 55_000 } }
  far = Cell { ..near, demand: News { strength: 40_000 } }
  expect 0 < near.posted_frontier() < far.posted_frontier()
  expect Cell { ..far, thread: Thread { vigor: 100 } }.posted_frontier() == 0
}

test "a cord carries news farther than a hair" {
  expect fading(Thread { vigor: 200_000 }, west) * 2 < fading(Thread { vigor: 500 }, west)
}
