// Which grains are from the gardener's last pour, so that Undo can take those and no others. They
// lie on top of whatever else is there, so they're the first to melt and the first to be dug.
import gpu
import ./cell { Cell }
import ./lump { Lump }

// `unmelted` has how many of them are in each pellet, and `melted` how many are in each cell. The
// pour's first pellet went in `first_slot`, which is none if there's no pour.
pub data Pour { unmelted: gpu.Buffer<u32>, melted: gpu.Buffer<u32>, first_slot: Size? = none }

pub fn Pour.new(pellet_count: Size, cell_count: Size) -> Pour {
  Pour {
    unmelted: gpu.Buffer.filled(pellet_count, u32(0)),
    melted: gpu.Buffer.filled(cell_count, u32(0)),
  }
}

// Waits for the GPU, and returns how many grains are left.
pub fn Pour.count(self) -> Int {
  in_pellets = await @unmelted.read()
  in_soil = await @melted.read()
  in_pellets.sum(grains => Int(grains)) + in_soil.sum(grains => Int(grains))
}

// Strikes off what the tips have dug up since the soil was as `before`.
pub fn Pour.note_digging(edit self, cells: [Cell], before: [Cell]) {
  if @first_slot is none { return }
  @melted.each((place, edit grains) => {
    if grains == 0 { return }
    (had, has) = (before[place].purse.phosphorus, cells[place].purse.phosphorus)
    if has < had { grains -= min(grains, u32(had - has)) }
  })
}

// Takes its grains out of the pellets and the soil.
pub fn Pour.remove_from(self, edit pellets: gpu.Buffer<Lump>, edit cells: gpu.Buffer<Cell>) {
  (unmelted, melted) = (@unmelted.items(), @melted.items())
  pellets.each((slot, edit pellet) => { pellet.phosphorus -= unmelted[slot] })
  cells.each((place, edit here) => { here.purse.phosphorus -= u16(melted[place]) })
}

pub fn Pour.forget(edit self) {
  @unmelted.each((_, edit grains) => { grains = 0 })
  @melted.each((_, edit grains) => { grains = 0 })
  @first_slot = none
}
