// The gardener's pellets, which are the only way for new phosphorus to enter the world.
import gpu
import ./cell { Cell, buried }
import ./dice { Dice }
import ./lattice
import ./lump { Lump, only_soil_gains }
import ./tally { Tally }
import ./trade { most_grains }

pub const pellet_grains = 1500

// The pellets take turns at this many places in a list. Each is long gone before its next turn,
// unless time has stopped or the soil is full, and then it has to make way.
pub const most_pellets = 128

// The age, in ticks, at which a pellet starts to dissolve.
pub const settling_age = 10

// A pellet dissolves into the cells that are this close to it.
const seepage = 6

// One that has to make way tries this many cells at each distance, before it looks farther.
const tries_per_radius = 32

pub spec fn in_pellets(pellets: [Lump]) -> Int { pellets.sum(pellet => Int(pellet.phosphorus)) }

// Whether a cell is close to a pellet that has something left.
pub spec fn is_by_a_pellet(place: Int, pellets: [Lump]) -> Bool {
  any pellet in pellets { pellet.phosphorus > 0 and pellet.lies_near(place, 6) }
}

// Whether the only cells that differ are within `radius` of a pellet that had grains.
pub spec fn melts_within(radius: Int, pellet: Lump, cells: [Cell], before: [Cell]) -> Bool {
  every k, was in before {
    cells[k] == was or (pellet.phosphorus > 0 and pellet.lies_near(k, radius))
  }
}

// Whether an ordinary pellet has only soil for six cells around, all with room for its grains.
pub spec fn lies_in_the_open(pellet: Lump, cells: [Cell]) -> Bool {
  (column, row) = (pellet.bed % lattice.width, pellet.bed / lattice.width)
  pellet.phosphorus <= pellet_grains
    and 6 < column < lattice.width - 7
    and 6 <= row < min(cells.size, 1 << 32) / lattice.width - 6
    and every k, here in cells {
      if pellet.lies_near(k, 6) {
        not here.is_root() and here.purse.phosphorus + pellet.phosphorus <= most_grains
      }
    }
}

// One tick for all of the pellets. There are few, so one of the GPU's threads sees to them all.
// `unmelted` and `melted` are the last pour's counts, which pour.stet describes.
pub fn dissolve(
  edit pellets: [Lump],
  edit cells: [Cell],
  edit unmelted: [u32],
  edit melted: [u16],
  tick: u32,
) {
  require unmelted.size == pellets.size, melted.size == cells.size
  spec start = old Tally { pellets, cells, unmelted, melted }
  claim Tally { pellets, cells, unmelted, melted }.has_melted_within(6, start)
  claim in_pellets(pellets) + buried(cells) == in_pellets(old pellets) + buried(old cells)
  claim only_soil_gains(cells, old cells)
  claim every k, was in old cells { cells[k] == was or is_by_a_pellet(k, old pellets) }

  (pellet_count, cell_count) = (pellets.size, cells.size)
  gpu.each_index(1, k => {
    dissolve_in_order(
      edit pellets.chunk(k, pellet_count),
      edit cells.chunk(k, cell_count),
      edit unmelted.chunk(k, pellet_count),
      edit melted.chunk(k, cell_count),
      tick,
    )
  })
}

inline fn dissolve_in_order(
  edit pellets: [Lump],
  edit cells: [Cell],
  edit unmelted: [u32],
  edit melted: [u16],
  tick: u32,
) {
  require unmelted.size == pellets.size, melted.size == cells.size
  spec start = old Tally { pellets, cells, unmelted, melted }
  claim never panics
  claim Tally { pellets, cells, unmelted, melted }.has_melted_within(6, start)
  claim in_pellets(pellets) + buried(cells) == in_pellets(old pellets) + buried(old cells)
  claim only_soil_gains(cells, old cells)
  claim every k, was in old cells { cells[k] == was or is_by_a_pellet(k, old pellets) }

  var dice = Dice.new(tick, 1)
  for k in 0..pellets.size {
    if pellets[k].phosphorus == 0 { continue }
    pellets[k].age +%= 1
    if pellets[k].age < settling_age { continue }
    melt(edit pellets[k], edit cells, edit unmelted[k], edit melted, seepage, edit dice)
  }
}

// Gives a portion of a pellet to one cell, and notes how much of that is from the last pour.
inline fn melt(
  edit pellet: Lump,
  edit cells: [Cell],
  edit unmelted: u32,
  edit melted: [u16],
  radius: u32,
  edit dice: Dice,
) {
  had = pellet.phosphorus
  place = pellet.dissolve(edit cells, radius, 100, edit dice) else return
  grains = min(had - pellet.phosphorus, unmelted)
  unmelted -= grains

  // The prover takes no GPU loop that has a guard. It proves that this sum never wraps.
  melted[place] +%= u16(grains)
}

// Dissolves the pellet in this slot all at once, so that a new one doesn't carry its grains away.
// Some are left only if the soil is full for a hundred cells around.
pub fn make_way(
  edit pellets: [Lump],
  slot: Size,
  edit cells: [Cell],
  edit unmelted: [u32],
  edit melted: [u16],
  tick: u32,
) {
  require slot < pellets.size
  require unmelted.size == pellets.size, melted.size == cells.size
  spec start = old Tally { pellets, cells, unmelted, melted }
  claim Tally { pellets, cells, unmelted, melted }.has_melted_within(126, start)
  claim in_pellets(pellets) + buried(cells) == in_pellets(old pellets) + buried(old cells)
  claim only_soil_gains(cells, old cells)
  claim melts_within(126, old pellets[slot], cells, old cells)
  claim if lies_in_the_open(old pellets[slot], old cells) {
    melts_within(6, old pellets[slot], cells, old cells) and pellets[slot].phosphorus == 0
  }

  (pellet_count, cell_count) = (pellets.size, cells.size)
  gpu.each_index(1, k => {
    dissolve_at_once(
      edit pellets.chunk(k, pellet_count),
      slot,
      edit cells.chunk(k, cell_count),
      edit unmelted.chunk(k, pellet_count),
      edit melted.chunk(k, cell_count),
      tick,
    )
  })
}

inline fn dissolve_at_once(
  edit pellets: [Lump],
  slot: Size,
  edit cells: [Cell],
  edit unmelted: [u32],
  edit melted: [u16],
  tick: u32,
) {
  require slot < pellets.size
  require unmelted.size == pellets.size, melted.size == cells.size
  spec start = old Tally { pellets, cells, unmelted, melted }
  claim never panics
  claim Tally { pellets, cells, unmelted, melted }.has_melted_within(126, start)
  claim in_pellets(pellets) + buried(cells) == in_pellets(old pellets) + buried(old cells)
  claim only_soil_gains(cells, old cells)
  claim melts_within(126, old pellets[slot], cells, old cells)
  claim if lies_in_the_open(old pellets[slot], old cells) {
    melts_within(6, old pellets[slot], cells, old cells) and pellets[slot].phosphorus == 0
  }

  var dice = Dice.new(tick, u32.wrap(slot + 2))
  for tries in seepage * tries_per_radius..lump.widest * tries_per_radius {
    invariant pellets[slot].bed == old pellets[slot].bed
    invariant pellets[slot].phosphorus <= old pellets[slot].phosphorus

    // In the open, no try misses, so it's gone before the radius grows.
    invariant if lies_in_the_open(old pellets[slot], old cells) {
      lies_in_the_open(pellets[slot], cells)
        and melts_within(6, old pellets[slot], cells, old cells)
        and pellets[slot].phosphorus
          <= max(pellet_grains - 100 * (tries - seepage * tries_per_radius), 0)
    }

    if pellets[slot].phosphorus == 0 { return }
    radius = u32(tries) / tries_per_radius
    melt(edit pellets[slot], edit cells, edit unmelted[slot], edit melted, radius, edit dice)
  }
}
