// The orchard and the market beneath it.
import random
import shading { saturate }
import ./planting
import ./rules/cell { TreeId, tree_count }
import ./rules/market { Market }
import ./rules/sunlight
import ./rules/tip { Tip }
import ./wood { Limb }

pub const tip_count = 100_000
pub const ticks_per_second = 30

// `shade` is how far each tree's awning is unrolled, from 0 to 1.
pub type World {
  pub readonly market: Market,
  pub readonly limbs: List<Limb>,
  pub readonly shade: [F32; tree_count] = [0; tree_count],
}

pub fn World.new(seed: Int) -> World {
  var rng = random.new(seed), roots = List<Limb>(), crowns = List<Limb>()
  for tree in 0..tree_count {
    roots.append(wood.roots(TreeId(tree), edit rng))
    crowns.append(wood.crown(TreeId(tree), edit rng))
  }

  spores = List.filled(tip_count, Tip { at: 0 })
  market = Market.new(planting.soil(roots, edit rng), spores, planting.crop(edit rng))
  World { market, limbs: roots + crowns }
}

pub fn World.move_awnings(edit self, shaded: [Bool; tree_count], seconds: F32) {
  for tree, edit unrolled in @shade {
    unrolled = saturate(if shaded[tree] { unrolled + seconds } else { unrolled - seconds })
  }
}

pub fn World.step(edit self) {
  var light = sunlight.full_sun
  for tree, unrolled in @shade {
    light[tree] = u8((255 * (1 - unrolled)).to_int_clamped(0, 255))
  }

  @market.step(light)
}
