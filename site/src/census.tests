import ./rules/cell { TreeId }
import ./rules/lump { Lump }
import ./rules/thread { Thread }
import ./rules/trade { Purse }

test "each grain is counted once, under whoever has it" {
  cells = [
    Cell { purse: Purse { phosphorus: 1 }, thread: Thread { vigor: 5 } },
    Cell { tree: TreeId(2), purse: Purse { sugar: 330, phosphorus: 20 } },
    Cell { tree: TreeId(2), purse: Purse { sugar: 390 } },
  ]
  tips = [Tip { at: 0, errand: :sell, purse: Purse { phosphorus: 4 } }, Tip { at: 0 }]
  almonds = [
    Almond { lump: Lump { phosphorus: 300 } },
    Almond { lump: Lump { phosphorus: 50_000 }, has_fallen: true },
  ]

  var market = Market.new(cells, tips, almonds)
  market.sprinkle(0)
  census = take_of(market).read()
  expect (census.in_soil, census.in_fungus, census.in_trees) == (51_501, 4, 320)
  expect (census.threads, census.tips_awake) == (1, 1)
  expect census.stalls.map(stall => stall.bid()) == [0, 0, 20, 0]
  expect census.stalls[2].ask() == 23
}
