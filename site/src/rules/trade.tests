// What a tip with four grains and no sugar is paid for the first of them.
fn pay_from(take root: Purse) -> u16 {
  var tip = Purse { phosphorus: 4 }
  sell(edit tip, edit root)
  tip.sugar
}

test "a root pays more when its phosphorus is scarce, and less when its sugar is" {
  expect pay_from(Purse { sugar: 600, phosphorus: 17 }) == 10
  expect pay_from(Purse { sugar: 600, phosphorus: 2 }) == 20
  expect pay_from(Purse { sugar: 90, phosphorus: 17 }) == 2
}

test "a tip keeps its grain if the root offers too little" {
  var tip = Purse { sugar: 150, phosphorus: 4 }, root = Purse { sugar: 300, phosphorus: 17 }
  expect (tip.ask(), root.bid()) == (11, 10)
  expect not sell(edit tip, edit root)
}

test "a root that's short of sugar sells to a tip" {
  var root = Purse { sugar: 10, phosphorus: 40 }, tip = Purse { sugar: 150 }
  expect sell(edit root, edit tip)
  expect (root, tip) == (Purse { sugar: 16, phosphorus: 39 }, Purse { sugar: 144, phosphorus: 1 })
}

test "the rate falls as a load is sold" {
  var tip = Purse { phosphorus: 4 }, root = Purse { sugar: 1300 }
  expect sell_up_to(3, edit tip, edit root)
  expect tip == Purse { sugar: 50 + 46 + 44, phosphorus: 1 }
}

test "a grain that has been sold is never sold straight back" (first: Purse, second: Purse) {
  var a = copy first, b = copy second
  if sell(edit a, edit b) { expect not sell(edit b, edit a) }
}
