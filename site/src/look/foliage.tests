fn blossoms_open(bid: u32) -> Int {
  var rng = random.new(1)
  lens = Lens {
    camera: shading.Camera2d { top_left: Vec2.zero(), size: vec2(9, 9) },
    pixel: 1,
    time: 0,
  }

  bloom = bloom_for(Stall { contacts: 1, bids: bid })
  sprigs(wood.crown(0, edit rng))
    .count(sprig => sprig.kind == :blossom and sprig.quad(bloom, lens).across.length() > 1)
}

test "a tree that's shaded, or starved of phosphorus, loses most of its blossom" {
  thriving = blossoms_open(55)
  expect thriving > 1000
  expect blossoms_open(0) < thriving / 2
  expect blossoms_open(98) < thriving / 4
}
