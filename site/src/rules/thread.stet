// The piece of living thread that a cell may hold. It grows only by being fed sugar.
import ./lattice { Heading, Spot, Way }

pub const vigor_per_grain = 256
const hair = 1000
const most_vigor = 4_000_000

// A thread is alive while it has vigor, and the more it has, the thicker it is. `stem` leads to the
// thread that it grew from, and `graft` to one that later ran into it.
pub data Thread {
  vigor: u32 = 0,
  stem: Way? = none,
  graft: Way? = none,
  heading: Heading = 0,
  spot: Spot = Spot {},
  is_loose_end: Bool = true,
}

pub fn Thread.is_alive(self) -> Bool { @vigor > 0 }

pub fn Thread.can_thicken(self) -> Bool { @vigor <= most_vigor }

// Whether this is connected to `other`, which is its neighbor in that direction. Threads that only
// lie side by side aren't.
pub fn Thread.is_joined(self, other: Thread, way: Way) -> Bool {
  back = lattice.opposite(way)
  is_tied = @stem == way or @graft == way or other.stem == back or other.graft == back
  @is_alive() and other.is_alive() and is_tied
}

// Thickens the thread with sugar from a store, if the store has that much.
pub fn Thread.feed(edit self, edit sugar: u16, grains: u16) {
  claim sugar <= old sugar
  claim @vigor - old @vigor == (old sugar - sugar) * vigor_per_grain

  if grains > sugar or not @can_thicken() { return }
  sugar -= grains
  @vigor += u32(grains) * vigor_per_grain
}

// One tick of wear. A cord wastes down to a hair, which lasts a little longer. A loose end goes
// faster, so a neglected branch dies back from its twigs.
pub fn Thread.wither(edit self) {
  claim if old @is_alive() { @vigor < old @vigor } else { not @is_alive() }

  wear = if @is_loose_end { 8 + @vigor / 16 } else { 2 + (max(@vigor, hair) - hair) / 256 }
  @vigor -= min(wear, @vigor)
}
