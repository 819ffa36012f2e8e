import ./cell { News, TreeId }
import ./lattice { Spot }

const alive = Thread { vigor: 1000 }
const eastward = Stride { way: 0, spot: Spot { x: 9, y: 200 } }

fn root(sugar: u16, phosphorus: u16) -> Cell {
  Cell { tree: TreeId(0), purse: Purse { sugar, phosphorus }, thread: alive }
}

fn after_meeting(take tip: Tip, take here: Cell, crowd: u32 = 0) -> (Tip, Cell) {
  var dice = Dice.new(1, 1)
  meet(edit tip, edit here, crowd, edit dice)
  (tip, here)
}

test "a tip pays for the thread that it lays, and moves onto it" {
  scout = Tip { at: 5, errand: :scout, purse: Purse { sugar: 10 }, reaching: eastward }
  (tip, here) = after_meeting(scout, Cell {})
  expect (tip.at, tip.purse.sugar) == (6, 7)
  expect here.thread == Thread { vigor: 768, stem: Way(4), spot: eastward.spot }
}

test "a tip that can't pay grows nothing" {
  scout = Tip { at: 5, errand: :scout, purse: Purse { sugar: 2 }, reaching: eastward }
  (tip, here) = after_meeting(scout, Cell {})
  expect tip.at == 5 and here == Cell {}
}

test "a tip that runs into a thread grafts onto it, unless it has a graft already" {
  scout = Tip { at: 5, errand: :scout, purse: Purse { sugar: 10 }, reaching: eastward }
  (tip, here) = after_meeting(scout, Cell { thread: alive })
  expect tip.at == 6 and here.thread.graft == Way(4)
  expect after_meeting(scout, Cell { thread: Thread { ..alive, graft: Way(1) } }).0.at == 5
}

test "a tip digs until it's full, or the soil is empty" {
  soil = Cell { purse: Purse { phosphorus: 9 }, thread: alive }
  fetcher = Tip { at: 5, errand: :fetch }
  expect after_meeting(fetcher, soil).0.purse.phosphorus == 4
  expect after_meeting(fetcher, Cell { ..soil, purse: Purse { phosphorus: 3 } }).0.purse.phosphorus
    == 3
  expect after_meeting(Tip { ..fetcher, purse: Purse { phosphorus: 4 } }, soil).1 == soil
}

test "a scout stops to dig only near a buyer" {
  (scout, ore) = (Tip { at: 5, errand: :scout }, Purse { phosphorus: 9 })
  far = Cell { purse: ore, thread: alive, demand: News { strength: 54_999 } }
  expect after_meeting(scout, far).1 == far
  near = Cell { ..far, demand: News { strength: 55_000 } }
  expect after_meeting(scout, near).0.purse.phosphorus == 4
}

test "a seller trades with a root, unless it has heard of a much better one" {
  seller = Tip { at: 5, errand: :sell, purse: Purse { phosphorus: 4 } }
  expect after_meeting(seller, root(130, 7)).0.purse == Purse { sugar: 3 + 3 + 3 + 3 }

  outbid = Cell { ..root(130, 7), demand: News { strength: 50_000, from: Way(0) } }
  expect after_meeting(seller, outbid).0.purse == seller.purse
}

test "a fetcher buys from a root that's short of sugar" {
  fetcher = Tip { at: 5, errand: :fetch, purse: Purse { sugar: 50 } }
  expect after_meeting(fetcher, root(0, 30)).0.purse == Purse { sugar: 43, phosphorus: 4 }
}

test "a fetcher that's down to its savings can still buy a full load" {
  fetcher = Tip { at: 5, errand: :fetch, purse: Purse { sugar: savings } }
  expect after_meeting(fetcher, root(0, 8)).0.purse.phosphorus == full_load
}

test "a crowd thickens a thread more than one tip does" {
  fetcher = Tip { at: 5, errand: :fetch, purse: Purse { sugar: savings + 64 } }
  expect after_meeting(fetcher, Cell { thread: alive }, crowd: 1).1.thread.vigor <= 1256
  expect after_meeting(fetcher, Cell { thread: alive }, crowd: 40).1.thread.vigor == 3560
}

test "a scout feeds an old thread only if it's starving" {
  scout = Tip { at: 5, errand: :scout, purse: Purse { sugar: 200 } }
  expect after_meeting(scout, Cell { thread: alive }, crowd: 40).0.purse.sugar == 200
  expect after_meeting(scout, Cell { thread: Thread { vigor: 9 } }).0.purse.sugar == 199
}

test "a tip that's retiring feeds half of its sugar to the thread, and doesn't dig" {
  retiring = Tip { at: 5, errand: :retire, purse: Purse { sugar: 41 } }
  (tip, here) = after_meeting(retiring, Cell { purse: Purse { phosphorus: 9 }, thread: alive })
  expect (tip.purse, here.thread.vigor) == (Purse { sugar: 21 }, 1000 + 20 * 256)
}

test "only a root that's brimming with sugar wakes a spore" {
  expect after_meeting(Tip { at: 5 }, root(brimming, 0)).0.errand == :scout
  expect after_meeting(Tip { at: 5 }, root(brimming - 1, 0)).0.errand == :spore
}

test "a spore spills its phosphorus" {
  (tip, here) = after_meeting(Tip { at: 5, purse: Purse { phosphorus: 2 } }, Cell {})
  expect (tip.purse.phosphorus, here.purse.phosphorus) == (0, 2)
}
