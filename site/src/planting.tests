import ./rules/cell { TreeId, tree_count }

test "each tree has plenty of root to trade with, all beneath it" {
  var rng = random.new(each(1..=6))
  for k in 0..tree_count {
    tree = TreeId(k)
    var count = 0
    for place, here in soil(wood.roots(tree, edit rng), [], edit rng) {
      if not here.is_root() { continue }
      expect here.tree == tree
      expect (F32(lattice.column_of(u32(place))) - wood.foot_of(tree).x).abs() < 135
      count += 1
    }

    expect 350 < count < 2000
  }
}

test "roots stay in the ground, and boughs stay out of it" (seed: u8) {
  var rng = random.new(seed)
  expect wood.roots(1, edit rng).all(limb => limb.to.y > 0)
  expect wood.crown(1, edit rng).all(limb => limb.to.y < 0)
}

test "there's no cell in the sky, in the margins or below the soil" {
  expect cell_under(vec2(5.9, 2.1)) == 2053
  expect cell_under(vec2(5, 279.9)) is not none
  for at in [vec2(5, -0.1), vec2(0.5, 9), vec2(1023.5, 9), vec2(5, 280)] {
    expect cell_under(at) is none
  }
}
