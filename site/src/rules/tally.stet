// What the counts of the last pour's grains have to say of the soil, and how they may change. None
// of this runs: it's what pour.stet and fertilizer.stet are held to.
import ./cell { Cell, buried }
import ./fertilizer { in_pellets }
import ./lump { Lump }
import ./trade { Purse }

// The pellets and the cells, with how many grains in each are counted as the pour's.
pub spec data Tally { pellets: [Lump], cells: [Cell], unmelted: [u32], melted: [u16] }

pub spec fn total(unmelted: [u32], melted: [u16]) -> Int {
  unmelted.sum(grains => Int(grains)) + melted.sum(grains => Int(grains))
}

// Whether every grain that's counted is really there, and none is in a root.
pub spec fn Tally.is_sound(self) -> Bool {
  @unmelted.size == @pellets.size
    and @melted.size == @cells.size
    and (every slot, pellet in @pellets { @unmelted[slot] <= pellet.phosphorus })
    and every place, here in @cells {
      @melted[place] <= if here.is_root() { 0 } else { here.purse.phosphorus }
    }
}

// Whether the pour has come to no cell that's farther than `radius` from one of its own pellets.
pub spec fn Tally.has_spread_within(self, radius: Int, earlier: Tally) -> Bool {
  every place, had in earlier.melted {
    @melted[place] <= had or any slot, pellet in earlier.pellets {
      earlier.unmelted[slot] > 0 and pellet.lies_near(place, radius)
    }
  }
}

// Whether the pour's grains have only gone from pellets to cells, none of which counts more than
// it has gained.
pub spec fn Tally.has_melted_within(self, radius: Int, earlier: Tally) -> Bool {
  if not earlier.is_sound() { return true }
  @is_sound()
    and total(@unmelted, @melted) == total(earlier.unmelted, earlier.melted)
    and @has_spread_within(radius, earlier)
    and (every slot, had in earlier.unmelted { @unmelted[slot] <= had })
    and every place, was in earlier.cells {
      gained = @cells[place].purse.phosphorus - was.purse.phosphorus
      0 <= @melted[place] - earlier.melted[place] <= gained
    }
}

// Whether the pour has lost only what has been dug out of each cell, as far as it had that much.
pub spec fn Tally.was_only_dug(self, earlier: Tally) -> Bool {
  @unmelted == earlier.unmelted and every place, was in earlier.cells {
    dug = max(was.purse.phosphorus - @cells[place].purse.phosphorus, 0)
    @melted[place] == max(earlier.melted[place] - dug, 0)
  }
}

// What a cell would be left with by an undo.
spec fn Tally.rest(self, place: Int) -> Int { @cells[place].purse.phosphorus - @melted[place] }

// Whether an undo would leave each cell as much as it would have `earlier`, or else all that it
// has.
pub spec fn Tally.spares_the_rest(self, earlier: Tally) -> Bool {
  every place, here in @cells {
    @rest(place) >= min(earlier.rest(place), here.purse.phosphorus)
  }
}

// Whether the pellets and the cells have lost just the grains that were counted `earlier`.
pub spec fn is_taken_out(pellets: [Lump], cells: [Cell], earlier: Tally) -> Bool {
  (pellets.size, cells.size) == (earlier.pellets.size, earlier.cells.size)
    and (every slot, was in earlier.pellets {
      pellets[slot].phosphorus == was.phosphorus - earlier.unmelted[slot]
        and (pellets[slot].bed, pellets[slot].age) == (was.bed, was.age)
    })
    and every place, was in earlier.cells {
      left = cells[place].purse.phosphorus
      cells[place] == Cell { ..was, purse: Purse { ..was.purse, phosphorus: left } }
        and left == was.purse.phosphorus - earlier.melted[place]
    }
}

pub proof fn all_is_accounted_for(pellets: [Lump], cells: [Cell], earlier: Tally) {
  require earlier.is_sound(), is_taken_out(pellets, cells, earlier)
  claim in_pellets(pellets) + buried(cells) + total(earlier.unmelted, earlier.melted)
    == in_pellets(earlier.pellets) + buried(earlier.cells)
}
