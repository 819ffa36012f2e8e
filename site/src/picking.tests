import random
import shading { vec2 }
import ./planting { center_of }
import ./rules/cell { Cell }
import ./rules/lattice { cell_at }

pub fn grains_in(world: World) -> gpu.Buffer<Grain> {
  var drawn = grains.new_grains(world.market.tips.size)
  grains.follow(edit drawn, world.market.tips, world.market.cells, 0)
  drawn
}

fn picked(world: World, grains: gpu.Buffer<Grain>, at: Vec2, scale: F64) -> Subject? {
  tap = Tap(at, scale)
  if not tap.is_in_soil() { return none }
  nearest(tap, world, grains).read()?.pick().subject
}

// A bed with roots in these cells, and grains at these places. A grain with no radius is a spore's.
fn picked_among(roots: [u32], drawn: [(Vec2, F32)], at: Vec2, scale: F64) -> Subject? {
  var cells = List.filled(lattice.width * 60, Cell {})
  for place in roots { cells[Int(place)].tree = TreeId(0) }
  specks = drawn.map(((place, radius)) => Grain { at: place, radius, color: shading.black })
  picked(world.bare(cells), gpu.Buffer.of(specks), at, scale)
}

test "any root within reach beats a nearer tip, and reach is 16 pixels or else one cell" {
  (scale, reach) = each((1.0, F32(16)), (4.0, 4), (16.0, 1), (24.0, 1))
  (roots, root) = ([cell_at(100, 20)], center_of(cell_at(100, 20)))
  (within, beyond) = (root + vec2(reach, 0), root + vec2(reach + 0.01, 0))
  expect picked_among(roots, [(within, 1)], within, scale) == :root(0)
  expect picked_among(roots, [(within, 1)], beyond, scale) == :tip(0)
  expect picked_among(roots, [(root, 1)], beyond, scale) is none
}

test "a spore isn't picked, and a tie goes to the higher root, the left one, or the first tip" {
  at = center_of(cell_at(100, 20))
  expect picked_among([], [(at, 0)], at, 1) is none
  expect picked_among([], [(at, 0), (at + vec2(3, 0), 1), (at - vec2(0, 3), 1)], at, 1) == :tip(1)
  expect picked_among([cell_at(97, 20), cell_at(100, 17)], [], at, 1) == :root(0)
  expect picked_among([cell_at(100, 1), cell_at(103, 20), cell_at(97, 20)], [], at, 1) == :root(1)
}

test "nothing is picked from the sky, or from the bedrock beyond a tap's reach" {
  expect picked_among([cell_at(250, 0)], [], vec2(250, -1), 1) is none
  expect picked_among([], [(vec2(9, 279), 1)], vec2(9, 290), 1) == :tip(0)

  // A cord's grains can be drawn over the edge of the rock.
  expect picked_among([], [(vec2(9, 282), 1)], vec2(9, 297), 1) is none
}

// The nearest of these places that's within reach, found in the plainest way.
fn first_nearest(places: [Vec2], at: Vec2, reach: F32) -> u32? {
  least = try places.map(place => (place - at).length()).min()
  if least > reach { return none }
  u32(try places.find_where(place => (place - at).length() == least))
}

test "in a real orchard, a tap picks what a plain search does" {
  set_time_limit(5m)
  orchard = World.new(1)
  drawn = grains_in(orchard)
  roots = orchard.market.roots.items().map(place => knot(orchard.market.cells.items(), place))
  tips = drawn.items().map(grain => grain.at)
  var rng = random.new(1), kinds = Set<Int>()
  for _ in 0..100 {
    (at, scale) = (vec2(F32(rng.below(1024)), F32(rng.below(280))), 0.5 + rng.float() * 8)
    reach = F32(16 / scale)
    (kind, expected): (Int, Subject?) = if first_nearest(roots, at, reach) is some(root) {
      (0, :root(root))
    } else if first_nearest(tips, at, reach) is some(tip) {
      (1, :tip(tip))
    } else {
      (2, none)
    }

    expect picked(orchard, drawn, at, scale) == expected
    kinds.add(kind)
  }

  expect kinds.size == 3
}
