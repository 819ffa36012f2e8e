import ../rules/lattice { cell_at }
import ../rules/lump { Lump }
import ../rules/round { Round }
import ../rules/sunlight { Light }
import ../rules/thread { Thread }
import ../rules/tip { Tip }
import ../rules/trade { Purse }
import ./account { Deal, Flow, Turnover }
import ./statement { Statement }

const place = cell_at(10, 1)
const seller = Tip { at: place, errand: :sell, purse: Purse { sugar: 30, phosphorus: 4 } }

// A bed with one root of the second tree in it.
data Bed { market: Market, books: Books }

fn bed_with(purse: Purse, tips: [Tip], almonds: [Almond] = []) -> Bed {
  var cells = List.filled(lattice.width * 40, Cell {})
  cells[Int(place)] = Cell { tree: TreeId(1), purse, thread: Thread { vigor: 90_000 } }
  Bed { market: Market.new(cells, tips, almonds), books: Books.new(cells, almonds) }
}

fn Bed.run(edit self, ticks: Int, light: Light = sunlight.full_sun) {
  for _ in 0..ticks {
    @market.step(light)
    @books.write_up(@market)
  }
}

fn Bed.statement(self, tree: TreeId = 1) -> Statement { statement.of(tree, @books, @market).read() }
fn Bed.last_deal(self) -> Deal? { @books.accounts.items()[0].last_deal }

test "a sale of four grains is one deal, and neither a spill nor a waking is another" {
  quitter = Tip { at: place, purse: Purse { phosphorus: 3 } }
  var bed = bed_with(Purse { sugar: 1200 }, [seller, quitter])
  bed.run(1)
  flow = Flow { grains: 4, sugar: 47 + 44 + 41 + 40 }
  deal = Deal { seller: :tip, flow, ask: 3, bid: 92, tick: 0 }
  expect bed.last_deal() == deal

  // A spore is heard only once the seller has left the root.
  while bed.market.tips.items()[1].errand == :spore {
    expect bed.market.tick < 900
    bed.run(1)
  }

  expect bed.last_deal() == deal
  expect bed.statement() == Statement { turnover: Turnover { bought: flow }, spilled: 3, held: 7 }
  expect bed.statement(0) == Statement {}
}

test "a root that sells is the seller in its deal, and the tip's toll isn't part of the pay" {
  buyer = Tip { at: place, errand: :fetch, purse: Purse { sugar: 300, phosphorus: 2 } }
  var bed = bed_with(Purse { sugar: 10, phosphorus: 50 }, [buyer])
  bed.run(1)

  // The root asks 1 both times. The tip bids 300 / 15 and then 290 / 16, so it pays 10 and 9.
  flow = Flow { grains: 2, sugar: 19 }
  expect bed.last_deal() == Deal { seller: :root, flow, ask: 1, bid: 20, tick: 0 }
  expect bed.statement()
    == Statement { began_with: 50, turnover: Turnover { sold: flow }, held: 48 }
  expect bed.market.tips.items()[0].purse.sugar < 300 - 19
}

test "of many tips that sell to a root at once, only the one that it attends to is entered" {
  var bed = bed_with(Purse { sugar: 1200 }, List.filled(50, seller))
  expect bed.last_deal() is none
  bed.run(1)
  expect bed.statement().turnover == Turnover { bought: Flow { grains: 4, sugar: 172 } }
}

test "a tree's pay is exact past 32 bits, and past a week on Hurry" {
  (paid, total) = each((4_294_967_200, 4_294_967_372), (9_000_000_000_001, 9_000_000_000_173))
  var bed = bed_with(Purse { sugar: 1200 }, [seller])
  bed.books.accounts.each((_, edit account) => { account.turnover.bought.sugar = paid })
  bed.run(1)
  expect bed.statement().turnover.bought == Flow { grains: 4, sugar: total }
}

test "an almond is counted as it falls, with the grains that it has then, and only once" {
  set_time_limit(2m)
  var crop = List.filled(almond.per_tree * tree_count, Almond { lump: Lump {} })
  crop[20].lump.phosphorus = 30_007
  crop[21].lump.phosphorus = 500
  crop[22] = Almond { lump: Lump { phosphorus: 90 }, has_fallen: true }
  var bed = bed_with(Purse {}, [], almonds: crop)
  expect bed.statement() == Statement { began_with: 30_507, held: 30_507 }

  after = Statement { began_with: 30_507, almonds_dropped: 1, dropped: 30_007, held: 500 }
  for ticks in [1, 1, 900] {
    bed.run(ticks)
    expect bed.statement() == after
  }

  expect not bed.market.almonds.items()[20].has_fallen
}

test "a deal is recent for at least 8 seconds, and no more than 12, whenever it's made" {
  set_time_limit(2m)
  var bed = bed_with(Purse { sugar: 1200 }, [seller])

  // The books see the sale's round on a tick of our choosing, and rounds with no tips after that.
  bed.market.step(sunlight.full_sun)
  (sale, start) = (bed.market.last_round(), u32(each(0, 1, 119, 120, 1000)))
  var account = Account { place, tree: 1 }
  account.enter(Round { ..sale, tick: start })
  for age in 1..=u32(400) {
    if age <= 8 * 30 {
      expect account.recent().bought == Flow { grains: 4, sugar: 172 }
    }

    if age > 12 * 30 { expect account.recent() == Turnover {} }
    account.enter(Round { ..sale, tips: [], tick: start + age })
  }

  expect account.turnover.bought == Flow { grains: 4, sugar: 172 }
}
