// The orchard and the market beneath it.
import random
import ./planting
import ./rules/cell { TreeId, tree_count }
import ./rules/market { Market }
import ./rules/sunlight
import ./rules/tip { Tip }
import ./wood { Limb }

pub const tip_count = 100_000
pub const ticks_per_second = 30

pub type World { pub readonly market: Market, pub readonly limbs: List<Limb> }

pub fn World.new(seed: Int) -> World {
  var rng = random.new(seed), roots = List<Limb>(), crowns = List<Limb>()
  for tree in 0..tree_count {
    roots.append(wood.roots(TreeId(tree), edit rng))
    crowns.append(wood.crown(TreeId(tree), edit rng))
  }

  spores = List.filled(tip_count, Tip { at: 0 })
  market = Market.new(planting.soil(roots, edit rng), spores, planting.crop(edit rng))
  World { market, limbs: roots + crowns }
}

pub fn World.step(edit self) { @market.step(sunlight.full_sun) }
