test "a rate has one decimal, and halves round up" {
  (grains, sugar, expected) = each(
    (4, 172, "43.0"),
    (4, 5, "1.3"),
    (20, 21, "1.1"),
    (1000, 1049, "1.0"),
    (20, 199, "10.0"),
    (3, 4, "1.3"),
  )

  expect rate(Flow { grains, sugar }) == "{expected} a grain"
}

test "a sign gives the rate of its tree's purchases alone, unless it sold more than it bought" {
  bought = Flow { grains: 10, sugar: 174 }
  expect going_rate(Turnover {}) == "no deals"
  expect going_rate(Turnover { bought }) == "pays 17.4 a grain"
  expect going_rate(Turnover { bought, sold: Flow { grains: 10, sugar: 15 } })
    == "pays 17.4 a grain"
  expect going_rate(Turnover { bought, sold: Flow { grains: 12, sugar: 18 } }) == "gets 1.5 a grain"
}

test "a deal's story says who sold, and gives each side its own limit" {
  deal = Deal { seller: :tip, flow: Flow { grains: 4, sugar: 172 }, ask: 3, bid: 92, tick: 10 }
  expect story(deal, 85)
    == "Last deal, 2.5 seconds ago: the tip sold 4 grains for 172 sugar, at 43.0 a grain. "
      + "The tip asked 3 and the root bid 92."

  sale = Deal { seller: :root, flow: Flow { grains: 1, sugar: 2 }, ask: 1, bid: 4, tick: 10 }
  expect story(sale, 10)
    == "Last deal, 0.0 seconds ago: the root sold 1 grain for 2 sugar, at 2.0 a grain. "
      + "The root asked 1 and the tip bid 4."
}

expect back_in_the_sack(15_000) == "15,000 grains are back in the sack."
expect back_in_the_sack(1) == "1 grain is back in the sack."
expect back_in_the_sack(0) == "0 grains are back in the sack."
