// The soil as it is on the first day: roots, and pockets of phosphorus for the fungus to find.
import random { Rng }
import shading { Vec2, noise, smoothstep, vec2 }
import ./rules/almond { Almond }
import ./rules/cell { Cell, tree_count }
import ./rules/lattice { width }
import ./rules/lump { Lump }
import ./rules/spade { Point }
import ./rules/trade { Purse }
import ./wood { Limb, between }

// The bedrock starts here, which is as deep as the fungus forages.
pub const depth = 280

// Thicker roots are corky, and don't trade.
const thickest_feeder: F32 = 0.8

// Where the large pockets of phosphorus are. They're all below the roots.
pub fn pockets(edit rng: Rng) -> List<Vec2> { List.filled_by(60, _ => somewhere(edit rng, 160)) }

pub fn soil(roots: [Limb], large_pockets: [Vec2], edit rng: Rng) -> List<Cell> {
  var cells = List.filled(width * depth, Cell {})
  for center in large_pockets { bury(edit cells, center, between(edit rng, 5, 10), 450) }
  for _ in 0..420 {
    bury(edit cells, somewhere(edit rng, 12), between(edit rng, 1.3, 2.6), 120)
  }

  for limb in roots {
    if limb.from_radius <= thickest_feeder { lay(edit cells, limb) }
  }

  cells
}

// The almonds start at all stages of ripeness, so that they don't all fall at once.
pub fn crop(edit rng: Rng) -> List<Almond> {
  List.filled_by(tree_count * almond.per_tree, _ => Almond {
    lump: Lump { phosphorus: u32(rng.below(almond.ripe)) },
  })
}

fn somewhere(edit rng: Rng, top: F32) -> Vec2 {
  vec2(between(edit rng, 20, width - 20), between(edit rng, top, depth - 45))
}

// The cell at a place, unless that's outside the soil or in its margin.
pub fn cell_under(at: Vec2) -> u32? {
  (column, row) = (try at.x.floor().to_int(), try at.y.floor().to_int())
  if not (1 <= column < width - 1 and 0 <= row < depth) { return none }
  lattice.cell_at(u32(column), u32(row))
}

pub fn center_of(place: u32) -> Vec2 {
  vec2(F32(lattice.column_of(place)), F32(lattice.row_of(place))) + 0.5
}

// The column and row of a place, whether or not it's in the soil.
pub fn point_under(at: Vec2) -> Point {
  Point { column: whole_cells(at.x), row: whole_cells(at.y) }
}

fn whole_cells(length: F32) -> i16 { i16(length.floor().to_int_clamped(-32_768, 32_767)) }

// A ragged lens of ore, which has `richest` grains in each cell at its middle.
fn bury(edit cells: [Cell], center: Vec2, radius: F32, richest: F32) {
  reach = (radius * 1.8).to_int_clamped(1, 64)
  for y in -reach..=reach {
    for x in -reach..=reach {
      at = center + vec2(F32(x), F32(y))
      place = cell_under(at) else continue
      distance = vec2(F32(x) * 0.8, F32(y) * 1.2).length() / radius + noise(at * 0.17) * 0.8 - 0.4
      grains = u16((richest * smoothstep(1, 0.1, distance)).to_int_clamped(0, 10_000))
      edit purse = cells[Int(place)].purse
      purse.phosphorus = max(purse.phosphorus, grains)
    }
  }
}

fn lay(edit cells: [Cell], limb: Limb) {
  for k in 0..2 {
    place = cell_under(limb.from.mix(limb.to, F32(k) / 2)) else continue
    cells[Int(place)] = Cell { tree: limb.tree, purse: Purse { sugar: 1275, phosphorus: 20 } }
  }
}
