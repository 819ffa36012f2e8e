// The totals that the world's rules are about, and the proof that a tick keeps them. None of this
// runs.
import ./cell { Cell }
import ./pairing
import ./round { Round }
import ./sunlight { Light }
import ./thread { vigor_per_grain }
import ./tip { Tip, cell_energy, tip_energy }

pub spec fn phosphorus(tips: [Tip], cells: [Cell]) -> Int {
  tips.sum(tip => Int(tip.purse.phosphorus)) + cell.buried(cells)
}

// All of the sugar, and all of the thread that sugar has paid for.
pub spec fn energy(tips: [Tip], cells: [Cell]) -> Int {
  tips.sum(tip => tip_energy(tip)) + cells.sum(here => cell_energy(here))
}

// The most energy that the sun can add in a tick.
pub spec fn sunshine(cells: [Cell], light: Light) -> Int {
  cells.sum(here => sunlight.allowance(here, light) * vigor_per_grain)
}

pub proof fn balances(now: Round, roots: [u32], light: Light, tips: [Tip], cells: [Cell]) {
  require tips.size == now.tips.size, cells.size == now.cells.size
  require every k, tip in tips { tip == now.next_tip(k, roots) }
  require every place, here in cells { here == now.next_cell(place, light) }
  claim phosphorus(tips, cells) == phosphorus(now.tips, now.cells)
  claim energy(tips, cells) <= energy(now.tips, now.cells) + sunshine(now.cells, light)

  targets = now.tips.map(tip => Int(tip.target()))
  winners = range_list(0, cells.size).map(place => now.winner(place))
  carried = now.tips.map(tip => Int(tip.purse.phosphorus))
  carried_after = tips.map(tip => Int(tip.purse.phosphorus))
  buried = now.cells.map(here => Int(here.purse.phosphorus))
  buried_after = cells.map(here => Int(here.purse.phosphorus))
  pairing.nothing_is_gained(carried, carried_after, buried, buried_after, targets, winners)
  pairing.nothing_is_gained(carried_after, carried, buried_after, buried, targets, winners)
  pairing.nothing_is_gained(
    now.tips.map(tip => tip_energy(tip)),
    tips.map(tip => tip_energy(tip)),
    now.cells.map(here => cell_energy(here) + sunlight.allowance(here, light) * vigor_per_grain),
    cells.map(here => cell_energy(here)),
    targets,
    winners,
  )
}

pub proof fn only_threads_are_lost(cells: [Cell], before: [Cell]) {
  require cells.size == before.size
  require every k, was in before {
    cells[k].purse == was.purse and cells[k].thread.vigor <= was.thread.vigor
  }

  claim cell.buried(cells) == cell.buried(before)
  claim cells.sum(here => cell_energy(here)) <= before.sum(here => cell_energy(here))
}

pub proof fn only_sugar_is_burned(cells: [Cell], before: [Cell]) {
  require cells.size == before.size, every k, was in before { cells[k].thread == was.thread }
  claim before.sum(here => cell_energy(here)) - cells.sum(here => cell_energy(here))
    == (cell.sugar(before) - cell.sugar(cells)) * vigor_per_grain
}
