// The only source of sugar: sunlight on a tree's leaves, which fills its roots.
import ./cell { Cell, tree_count }
import ./dice { Dice }

// How well each tree's leaves are working, from 0 in deep shade to 255 in full sun.
pub type Light = [u8; tree_count]
pub const full_sun: Light = [255; tree_count]

pub const most_per_tick = 10
const most_burned = 8

// A root fills up to this much sugar for each step of light.
const sugar_per_light = 5

// Below this much light, a tree gives up on its crop.
pub const gloom = 64

fn light_on(here: Cell, light: Light) -> u8 {
  if here.tree is some(tree) { light[Int(tree)] } else { 0 }
}

// The most sugar that can appear in a cell in one tick.
pub spec fn allowance(here: Cell, light: Light) -> Int {
  if here.tree is some(tree) and light[Int(tree)] > 0 { most_per_tick } else { 0 }
}

// The most sugar that can vanish from a cell in one tick.
pub spec fn upkeep(here: Cell, light: Light) -> Int {
  tree = here.tree else return 0
  if here.purse.sugar >= light[Int(tree)] * sugar_per_light { most_burned } else { 0 }
}

pub spec fn is_shaded_root(here: Cell, light: Light) -> Bool {
  here.tree is some(tree) and light[Int(tree)] < gloom
}

// A root fills up to a level that depends on the light. Above that, the tree burns its sugar.
// Light also ends a sale.
pub fn shine(edit here: Cell, light: Light, edit dice: Dice) {
  claim here.purse.sugar <= old here.purse.sugar + allowance(old here, light)
  claim here.purse.sugar >= old here.purse.sugar - upkeep(old here, light)
  claim here.purse.phosphorus == old here.purse.phosphorus
  claim here.tree == old here.tree and here.thread == old here.thread
  claim here.is_on_sale == (old here.is_on_sale and is_shaded_root(here, light))

  brightness = u32(light_on(here, light))
  here.is_on_sale = here.is_on_sale and here.is_root() and brightness < gloom
  if not here.is_root() { return }
  if here.purse.sugar < brightness * sugar_per_light {
    here.purse.sugar += u16((brightness * most_per_tick + dice.below(256)) / 256)
  } else {
    here.purse.sugar -= min(here.purse.sugar, most_burned)
  }
}
