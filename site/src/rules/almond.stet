// What the trees want phosphorus for. An almond fills from its tree's roots and falls, and then a
// worm drags it under, where it rots into a new pocket for the fungus to find.
import gpu
import ./cell { Cell, TreeId, buried, tree_count, trunk_column }
import ./dice { Dice }
import ./holding
import ./lattice
import ./lump { Lump, only_soil_gains }
import ./sunlight { Light, gloom }

pub const per_tree = 16
pub const ripe = 30_000

// The ages, in ticks since it fell, at which an almond lands and at which it starts to rot.
pub const landing_age = 40
pub const burial_age = 460

const roots_per_tick = 80

// What's in a root is stranded if its thread dies. So a root that goes on sale gets only a sample
// of the crop, and gets a full batch each time that it has sold out.
const sample = 8
const batch = 120

pub data Almond { lump: Lump, has_fallen: Bool = false }

pub spec fn in_almonds(almonds: [Almond]) -> Int {
  almonds.sum(almond => Int(almond.lump.phosphorus))
}

// Whether the crop has dealt fairly with every cell.
pub spec fn were_tended(cells: [Cell], before: [Cell], light: Light) -> Bool {
  cells.size == before.size and every k, was in before { was_tended(cells[k], was, light) }
}

// A root in the sun burns a grain of sugar for each grain of phosphorus that it gives up. Nothing
// is taken from any other cell, only a shaded root goes on sale, and no thread or news is touched.
spec fn was_tended(here: Cell, was: Cell, light: Light) -> Bool {
  drawn = was.purse.phosphorus - here.purse.phosphorus
  burned = was.purse.sugar - here.purse.sugar
  is_shaded = sunlight.is_shaded_root(was, light)
  here == Cell { ..was, purse: here.purse, is_on_sale: here.is_on_sale }
    and (is_shaded or here.is_on_sale == was.is_on_sale)
    and if was.is_root() and not is_shaded { burned == drawn >= 0 } else { burned == 0 >= drawn }
}

// Whether each hanging almond has gone by its own tree's light. It isn't sold in the sun, and
// doesn't fill in the shade.
pub spec fn follow_their_trees(almonds: [Almond], before: [Almond], light: Light) -> Bool {
  every number, was in before {
    gained = almonds[number].lump.phosphorus - was.lump.phosphorus
    is_shaded = light[number / per_tree % tree_count] < gloom
    was.has_fallen or if is_shaded { gained <= 0 } else { gained >= 0 }
  }
}

// Whether a cell is close to the grave of an almond that has fallen.
pub spec fn is_by_a_grave(place: Int, almonds: [Almond]) -> Bool {
  any almond in almonds { almond.has_fallen and almond.lump.lies_near(place, 9) }
}

// How many grains the almonds have put on, without setting off those that any have lost.
pub spec fn growth(almonds: [Almond], before: [Almond]) -> Int {
  range_list(0, before.size).sum(k => gain(almonds[k], before[k]))
}

spec fn gain(almond: Almond, was: Almond) -> Int {
  max(almond.lump.phosphorus - was.lump.phosphorus, 0)
}

// The almonds are kept in order of their trees.
pub fn tree_of(number: Size) -> TreeId { u8(number / per_tree % tree_count) }

// One tick for the whole crop. There are few almonds, so one of the GPU's threads sees to them all.
// `roots` lists the cells that have a root in them.
pub fn tend(edit almonds: [Almond], edit cells: [Cell], roots: [u32], light: Light, tick: u32) {
  claim in_almonds(almonds) + buried(cells) == in_almonds(old almonds) + buried(old cells)
  claim were_tended(cells, old cells, light)
  claim follow_their_trees(almonds, old almonds, light)
  claim holding.keeps_to_its_tree(almonds, cells, old almonds, old cells)
  claim growth(almonds, old almonds) <= cell.sugar(old cells) - cell.sugar(cells)
  claim every k, was in old cells {
    cells[k] == was or was.is_root() or is_by_a_grave(k, old almonds)
  }

  (almond_count, cell_count) = (almonds.size, cells.size)
  gpu.each_index(1, k => {
    tend_in_order(
      edit almonds.chunk(k, almond_count),
      edit cells.chunk(k, cell_count),
      roots,
      light,
      tick,
    )
  })
}

inline fn tend_in_order(
  edit almonds: [Almond],
  edit cells: [Cell],
  roots: [u32],
  light: Light,
  tick: u32,
) {
  claim never panics
  claim in_almonds(almonds) + buried(cells) == in_almonds(old almonds) + buried(old cells)
  claim were_tended(cells, old cells, light)
  claim follow_their_trees(almonds, old almonds, light)
  claim holding.keeps_to_its_tree(almonds, cells, old almonds, old cells)
  claim growth(almonds, old almonds) <= cell.sugar(old cells) - cell.sugar(cells)
  claim every k, was in old cells {
    cells[k] == was or was.is_root() or is_by_a_grave(k, old almonds)
  }

  var dice = Dice.new(tick, 0)
  for _ in 0..roots_per_tick {
    invariant in_almonds(almonds) + buried(cells) == in_almonds(old almonds) + buried(old cells)
    invariant growth(almonds, old almonds) <= cell.sugar(old cells) - cell.sugar(cells)
    invariant follow_their_trees(almonds, old almonds, light)
    invariant holding.keeps_to_its_tree(almonds, cells, old almonds, old cells)

    place = Int(cell.any_root(roots, edit dice))
    tree = cells.get(place)?.tree else continue
    is_shaded = light[Int(tree)] < gloom
    number = if is_shaded {
      fullest(almonds, tree)
    } else {
      Int(tree) * per_tree + Int(dice.below(per_tree))
    }

    if number >= almonds.size { continue }
    spec before = almonds
    if is_shaded {
      sell_off(edit almonds[number], edit cells[place])
    } else {
      fill(edit almonds[number], edit cells[place])
    }

    proof one_has_grown(number, almonds, before, old almonds)
    proof holding.one_almond_changes(number, almonds, before, old almonds)
  }

  rows = u32.wrap(cells.size / lattice.width)
  for number in 0..almonds.size {
    invariant growth(almonds, old almonds) <= cell.sugar(old cells) - cell.sugar(cells)
    invariant follow_their_trees(almonds, old almonds, light)

    // An almond still counts as its tree's in the tick that it falls, and rots only into soil.
    invariant holding.keeps_to_its_tree(almonds, cells, old almonds, old cells)

    spec before = almonds
    almonds[number].age(edit cells, tree_of(number), rows, edit dice)
    proof one_has_grown(number, almonds, before, old almonds)
  }
}

proof fn one_has_grown(number: Int, almonds: [Almond], before: [Almond], start: [Almond]) {
  require 0 <= number < before.size, start.size == before.size
  require almonds == before.with_item_at(number, almonds[number])
  claim growth(almonds, start) <= growth(before, start) + gain(almonds[number], before[number])
}

// In the sun, an almond draws half of a root's phosphorus, and burns a grain of its sugar for each.
fn fill(edit almond: Almond, edit root: Cell) {
  claim almond.lump.phosphorus - old almond.lump.phosphorus
    <= old root.purse.sugar - root.purse.sugar

  if almond.has_fallen or almond.lump.phosphorus >= ripe { return }
  grains = min(root.purse.phosphorus - root.purse.phosphorus / 2, root.purse.sugar)
  root.purse.sugar -= grains
  root.purse.phosphorus -= grains
  almond.lump.phosphorus += grains
}

// In the shade the sap runs the other way, to the roots that have a thread for buyers to come by.
// The sale ends with the crop, or its leftovers would keep luring tips to a dying network.
fn sell_off(edit almond: Almond, edit root: Cell) {
  portion: u32 = if root.is_on_sale { batch } else { sample }
  root.is_on_sale = almond.on_the_bough() > 0 and root.thread.is_alive()
  if root.is_on_sale and root.purse.phosphorus == 0 { almond.lump.give(edit root, portion) }
}

// The number of the tree's ripest hanging almond, which is the first to be sold.
inline fn fullest(almonds: [Almond], tree: TreeId) -> Size {
  first = Int(tree) * per_tree
  var best = first, most: u32 = 0
  for number in first..first + per_tree {
    grains = almonds.get(number)?.on_the_bough() else 0
    if grains > most { (best, most) = (number, grains) }
  }

  best
}

pub fn Almond.on_the_bough(self) -> u32 {
  if @has_fallen { 0 } else { @lump.phosphorus }
}

inline fn Almond.age(edit self, edit cells: [Cell], tree: TreeId, rows: u32, edit dice: Dice) {
  claim @lump.phosphorus + buried(cells) == old @lump.phosphorus + buried(old cells)
  claim only_soil_gains(cells, old cells) and @lump.phosphorus <= old @lump.phosphorus

  if not @has_fallen {
    if @lump.phosphorus < ripe { return }
    (@has_fallen, @lump.age, @lump.bed) = (true, 0, grave_near(tree, rows, edit dice))
  } else if @lump.phosphorus == 0 {
    @has_fallen = false
  } else {
    @lump.age +%= 1
    if @lump.age >= burial_age { @lump.dissolve(edit cells, 9, 120, edit dice) }
  }
}

// Somewhere below the roots of this tree, or now and then of a neighbor. Neighbors give each other
// the same share, so phosphorus drifts only from a tree that bears well to one that doesn't.
fn grave_near(tree: TreeId, rows: u32, edit dice: Dice) -> u32 {
  host = match dice.below(8) {
    0 if tree > 0 => tree - 1
    1 if tree < tree_count - 1 => tree + 1
    else => tree
  }

  column = trunk_column(host) - 100 + dice.below(200)
  lattice.cell_at(column, rows / 4 + dice.below(rows / 16 * 9 + 1))
}
