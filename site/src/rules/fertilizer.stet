// The gardener's pellets, which are the only way for new phosphorus to enter the world.
import gpu
import ./cell { Cell, buried }
import ./dice { Dice }
import ./lump { Lump, only_soil_gains }

pub const pellet_grains = 1500

// The pellets take turns at this many places in a list. Each is long gone before its next turn,
// unless time has stopped or the soil is full, and then it has to make way.
pub const most_pellets = 128

// The age, in ticks, at which a pellet starts to dissolve.
pub const settling_age = 10

// A pellet dissolves into the cells that are this close to it.
const seepage = 6

// One that has to make way tries this many cells at each distance, before it looks farther.
const tries_per_radius = 32

pub spec fn in_pellets(pellets: [Lump]) -> Int { pellets.sum(pellet => Int(pellet.phosphorus)) }

// Whether a cell is close to a pellet that has something left.
pub spec fn is_by_a_pellet(place: Int, pellets: [Lump]) -> Bool {
  any pellet in pellets { pellet.phosphorus > 0 and pellet.lies_near(place, 6) }
}

// One tick for all of the pellets. There are few, so one of the GPU's threads sees to them all.
pub fn dissolve(edit pellets: [Lump], edit cells: [Cell], tick: u32) {
  claim in_pellets(pellets) + buried(cells) == in_pellets(old pellets) + buried(old cells)
  claim only_soil_gains(cells, old cells)
  claim every k, was in old cells { cells[k] == was or is_by_a_pellet(k, old pellets) }

  (pellet_count, cell_count) = (pellets.size, cells.size)
  gpu.each_index(1, k => {
    dissolve_in_order(edit pellets.chunk(k, pellet_count), edit cells.chunk(k, cell_count), tick)
  })
}

inline fn dissolve_in_order(edit pellets: [Lump], edit cells: [Cell], tick: u32) {
  claim never panics
  claim in_pellets(pellets) + buried(cells) == in_pellets(old pellets) + buried(old cells)
  claim only_soil_gains(cells, old cells)
  claim every k, was in old cells { cells[k] == was or is_by_a_pellet(k, old pellets) }

  var dice = Dice.new(tick, 1)
  for k in 0..pellets.size {
    if pellets[k].phosphorus == 0 { continue }
    pellets[k].age +%= 1
    if pellets[k].age >= settling_age { pellets[k].dissolve(edit cells, seepage, 100, edit dice) }
  }
}

// Dissolves the pellet in this slot all at once, so that a new one doesn't carry its grains away.
// Some are left only if the soil is full for a hundred cells around.
pub fn make_way(edit pellets: [Lump], slot: Size, edit cells: [Cell], tick: u32) {
  require slot < pellets.size
  claim in_pellets(pellets) + buried(cells) == in_pellets(old pellets) + buried(old cells)
  claim only_soil_gains(cells, old cells)

  (pellet_count, cell_count) = (pellets.size, cells.size)
  gpu.each_index(1, k => {
    dissolve_at_once(
      edit pellets.chunk(k, pellet_count),
      slot,
      edit cells.chunk(k, cell_count),
      tick,
    )
  })
}

inline fn dissolve_at_once(edit pellets: [Lump], slot: Size, edit cells: [Cell], tick: u32) {
  require slot < pellets.size
  claim never panics
  claim in_pellets(pellets) + buried(cells) == in_pellets(old pellets) + buried(old cells)
  claim only_soil_gains(cells, old cells)

  var dice = Dice.new(tick, u32.wrap(slot + 2))
  for tries in seepage * tries_per_radius..lump.widest * tries_per_radius {
    if pellets[slot].phosphorus == 0 { return }
    pellets[slot].dissolve(edit cells, u32(tries) / tries_per_radius, 100, edit dice)
  }
}
