import ../rules/trade { Purse }

fn color_with(purse: Purse) -> Rgb { cargo_color(Tip { at: 0, errand: :fetch, purse }) }

test "a tip with phosphorus is violet, and one with only sugar is gold" {
  laden = color_with(Purse { sugar: 30, phosphorus: 1 })
  expect laden.b > laden.r > laden.g
  paid = color_with(Purse { sugar: 30 })
  expect paid.r > paid.g > paid.b
}

test "a spore isn't drawn" {
  expect grain_of(Tip { at: 0 }, 0, []).radius == 0
  expect grain_of(Tip { at: 0, errand: :scout }, 0, []).radius > 0
}
