import ./thread { Thread }

const east = Way(0)
const west = Way(4)
const middle = lattice.cell_at(10, 1)

// A thread from column 5 to column 15, with a buyer to the west and a find to the east.
fn signposted() -> List<Cell> {
  var cells = List.filled(lattice.width * 3, Cell {})
  for column in 5..=15 {
    cells[lattice.width + column] = Cell {
      thread: Thread { vigor: 900, stem: west, is_loose_end: column == 15 },
      demand: News { strength: 900, from: west },
      supply: News { strength: 900, from: east },
    }
  }

  cells
}

// The same tip, steered with a hundred different throws of the dice.
fn outcomes(start: Tip, cells: [Cell]) -> List<Tip> {
  List.filled_by(100, seed => {
    var tip = start, dice = Dice.new(u32(seed), 0)
    steer(edit tip, cells, [77], edit dice)
    tip
  })
}

test "sellers turn toward the buyer, and fetchers toward the find" {
  seller = Tip { at: middle, errand: :sell, purse: Purse { phosphorus: 4 }, heading: 0 }
  expect outcomes(seller, signposted()).count(tip => tip.at == middle - 1) > 90

  fetcher = Tip { at: middle, errand: :fetch, purse: Purse { sugar: 20 }, heading: 128 }
  expect outcomes(fetcher, signposted()).count(tip => tip.at == middle + 1) > 90
}

test "a tip that's full goes to sell, and one that has sold out looks for more or retires" {
  full = Tip { at: middle, errand: :fetch, purse: Purse { phosphorus: 4 } }
  expect outcomes(full, signposted()).all(tip => tip.errand == :sell)

  sold_out = outcomes(Tip { at: middle, errand: :sell, purse: Purse { sugar: 40 } }, signposted())
  expect 8 < sold_out.count(tip => tip.errand == :scout) < 26
  expect 8 < sold_out.count(tip => tip.errand == :retire) < 26
  expect sold_out.all(tip => tip.errand is :scout | :fetch | :retire)
}

test "a tip that retires becomes a spore once its sugar is spent, unless it has a load to sell" {
  spent = Tip { at: middle, errand: :retire, purse: Purse { sugar: 2 } }
  expect outcomes(spent, signposted()).all(tip => tip.errand == :spore)
  laden = Tip { ..spent, purse: Purse { phosphorus: 1 } }
  expect outcomes(laden, signposted()).all(tip => tip.errand == :sell)
  unspent = Tip { ..spent, purse: Purse { sugar: 3 } }
  expect outcomes(unspent, signposted()).all(tip => tip.errand == :retire)
}

test "a scout turns to fetching when it hears of a sale, but not of the richest pocket" {
  var cells = signposted()
  scout = Tip { at: middle, errand: :scout, purse: Purse { sugar: 20 } }
  cells[Int(middle)].supply.strength = Cell { purse: Purse { phosphorus: 65_535 } }.posted_supply()
  expect outcomes(scout, cells).count(tip => tip.errand == :scout) > 95

  stall = Cell { tree: cell.TreeId(0), purse: Purse { phosphorus: 8 }, is_on_sale: true }
  cells[Int(middle)].supply.strength = stall.posted_supply()
  expect outcomes(scout, cells).all(tip => tip.errand == :fetch)
}

test "a scout at a loose end reaches onward, if it has the sugar" {
  scout = Tip { at: middle + 5, errand: :scout, purse: Purse { sugar: 20 } }
  expect outcomes(scout, signposted()).count(tip => tip.target() == middle + 6) > 60
  expect outcomes(Tip { ..scout, purse: Purse {} }, signposted()).all(tip => tip.reaching is none)
}

test "a long queue for a deal breaks up, and a short one waits" {
  var cells = signposted()
  seller = Tip { at: middle, errand: :sell, purse: Purse { phosphorus: 4 } }
  (cells[Int(middle)].demand.from, cells[Int(middle)].crowd) = (none, 3)
  expect outcomes(seller, cells).count(tip => tip.roaming == 0 and tip.at == middle) > 95

  cells[Int(middle)].crowd = 60
  expect outcomes(seller, cells).count(tip => tip.roaming > 0) > 80
}

test "a stranded tip becomes a spore, which stays put until it has spilled its load" {
  stranded = Tip { at: 3, errand: :sell, purse: Purse { sugar: 9, phosphorus: 2 } }
  spore = Tip { at: 3, purse: Purse { phosphorus: 2 } }
  expect outcomes(stranded, signposted()).all(tip => tip == spore)
  expect outcomes(spore, signposted()).all(tip => tip == spore)
  expect outcomes(Tip { at: 3 }, signposted()).all(tip => tip.at == 77)
}

test "nothing reaches into the margin, or out of the soil" {
  var tip = Tip { at: lattice.cell_at(1022, 0), purse: Purse { sugar: 20 } }
  expect not reach(edit tip, Cell {}, 0, signposted())
  expect not reach(edit tip, Cell {}, 192, signposted())
  expect reach(edit tip, Cell {}, 128, signposted())
}

test "a bud at one side of the soil doesn't feel the threads at the other" {
  var cells = List.filled(lattice.width * 5, Cell {})
  for row in 0..5 {
    cells[row * lattice.width + 1022].thread = Thread { vigor: 900 }
  }

  expect has_room(lattice.cell_at(3, 2), Spot {}, lattice.heading_of(west), cells)
  expect not has_room(lattice.cell_at(1018, 2), Spot {}, lattice.heading_of(east), cells)
}
