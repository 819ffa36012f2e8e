test "a rate has one decimal, and halves round up" {
  (grains, sugar, expected) = each(
    (4, 172, "43.0"),
    (4, 5, "1.3"),
    (20, 21, "1.1"),
    (1000, 1049, "1.0"),
    (20, 199, "10.0"),
    (3, 4, "1.3"),
  )

  expect rate(Flow { grains, sugar }) == "{expected} a grain"
}

test "a sign gives the rate of its tree's purchases alone, unless it sold more than it bought" {
  bought = Flow { grains: 10, sugar: 174 }
  expect going_rate(Turnover {}) == "no deals"
  expect going_rate(Turnover { bought }) == "pays 17.4 a grain"
  expect going_rate(Turnover { bought, sold: Flow { grains: 10, sugar: 15 } })
    == "pays 17.4 a grain"
  expect going_rate(Turnover { bought, sold: Flow { grains: 12, sugar: 18 } }) == "gets 1.5 a grain"
}
