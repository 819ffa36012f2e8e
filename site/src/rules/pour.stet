// Which grains are from the gardener's last pour, so that Undo can take those and no others. They
// lie on top of whatever else is there, so they're the first to melt and the first to be dug.
import gpu
import ./cell { Cell }
import ./lump { Lump }
import ./tally { Tally, total }

// `unmelted` has how many of them are in each pellet, and `melted` how many are in each cell. The
// pour's first pellet went in `first_slot`, which is none if there's no pour.
pub data Pour { unmelted: gpu.Buffer<u32>, melted: gpu.Buffer<u16>, first_slot: Size? = none }

pub spec fn Pour.tally(self, pellets: [Lump], cells: [Cell]) -> Tally {
  Tally { pellets, cells, unmelted: @unmelted.items(), melted: @melted.items() }
}

pub spec fn Pour.grains(self) -> Int { total(@unmelted.items(), @melted.items()) }

pub spec fn Pour.is_empty(self) -> Bool {
  (every grains in @unmelted.items() { grains == 0 })
    and every grains in @melted.items() { grains == 0 }
}

pub fn Pour.new(pellet_count: Size, cell_count: Size) -> Pour {
  Pour {
    unmelted: gpu.Buffer.filled(pellet_count, u32(0)),
    melted: gpu.Buffer.filled(cell_count, u16(0)),
  }
}

pub fn Pour.fits(self, pellet_count: Size, cell_count: Size) -> Bool {
  @unmelted.size == pellet_count and @melted.size == cell_count
}

// Waits for the GPU, and returns how many grains are left.
pub fn Pour.count(self) -> Int {
  claim result == @grains()

  in_pellets = await @unmelted.read()
  in_soil = await @melted.read()
  in_pellets.sum(grains => Int(grains)) + in_soil.sum(grains => Int(grains))
}

// Strikes off what the tips have dug up since the soil was as `before`.
pub fn Pour.note_digging(edit self, cells: [Cell], before: [Cell]) {
  require cells.size == before.size == @melted.size

  if @first_slot is none { return }
  @melted.each((place, edit grains) => {
    if grains == 0 { return }
    (had, has) = (before[place].purse.phosphorus, cells[place].purse.phosphorus)
    if has < had { grains -= min(grains, had - has) }
  })
}

// Takes its grains out of the pellets and the soil. The limits here stand in for guards, which the
// prover doesn't take in a GPU's loop, and the claim shows that they hold nothing back.
pub fn Pour.remove_from(self, edit pellets: gpu.Buffer<Lump>, edit cells: gpu.Buffer<Cell>) {
  require @fits(pellets.size, cells.size)
  spec earlier = @tally((old pellets).items(), (old cells).items())
  claim if earlier.is_sound() { tally.is_taken_out(pellets.items(), cells.items(), earlier) }

  (unmelted, melted) = (@unmelted.items(), @melted.items())
  pellets.each((slot, edit pellet) => {
    pellet.phosphorus -= min(unmelted[slot], pellet.phosphorus)
  })

  cells.each((place, edit here) => {
    if here.is_root() { return }
    here.purse.phosphorus -= min(melted[place], here.purse.phosphorus)
  })
}

pub fn Pour.forget(edit self) {
  @unmelted.each((_, edit grains) => { grains = 0 })
  @melted.each((_, edit grains) => { grains = 0 })
  @first_slot = none
}
