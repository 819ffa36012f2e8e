// A lump of phosphorus that dissolves into the soil: a fallen almond, or a pellet of fertilizer.
import ./cell { Cell, buried }
import ./dice { Dice }
import ./lattice
import ./trade { Purse, most_grains }

// No lump dissolves into a cell that's farther away than this.
pub const widest = 127

// `bed` is the cell where it comes to rest, and `age` is the number of ticks since it was dropped.
pub data Lump { phosphorus: u32 = 0, bed: u32 = 0, age: u32 = 0 }

// Whether nothing has changed, except that cells with no root may have more phosphorus.
pub spec fn only_soil_gains(cells: [Cell], before: [Cell]) -> Bool {
  cells.size == before.size and every k, was in before {
    grains = cells[k].purse.phosphorus
    cells[k] == Cell { ..was, purse: Purse { ..was.purse, phosphorus: grains } }
      and if was.is_root() {
        grains == was.purse.phosphorus
      } else {
        grains >= was.purse.phosphorus
      }
  }
}

// Whether a cell is no more than `radius` columns and rows from a lump's bed.
pub spec fn Lump.lies_near(self, place: Int, radius: Int) -> Bool {
  -radius <= place % lattice.width - @bed % lattice.width <= radius
    and -radius <= place / lattice.width - @bed / lattice.width <= radius
}

// Gives up to `portion` grains to one cell of soil, which is within `radius` of the lump's bed.
// Returns that cell's place, or none if it missed the soil.
pub inline fn Lump.dissolve(
  edit self,
  edit cells: [Cell],
  radius: u32,
  portion: u32,
  edit dice: Dice,
) -> ignorable Size? {
  claim @phosphorus + buried(cells) == old @phosphorus + buried(old cells)
  claim only_soil_gains(cells, old cells)
  claim @bed == old @bed and every k, was in old cells { cells[k] == was or @lies_near(k, radius) }

  across = scatter(radius, edit dice)
  place = Int(try lattice.shifted(@bed, across, scatter(radius * 2 / 3, edit dice)))
  if place >= cells.size or cells[place].is_root() { return none }
  @give(edit cells[place], portion)
  place
}

pub fn Lump.give(edit self, edit here: Cell, portion: u32) {
  grains = min(min(portion, @phosphorus), most_grains - u32(here.purse.phosphorus))
  @phosphorus -= grains
  here.purse.phosphorus += u16(grains)
}

// An offset that's most often small.
fn scatter(radius: u32, edit dice: Dice) -> i8 {
  limit = min(radius, widest) + 1
  i8(dice.below(limit)) - i8(dice.below(limit))
}
