// The young network that's already there on the first day, so that there's trade to watch at once.
import math { tau }
import random { Rng }
import shading { Vec2, noise, vec2 }
import ./planting
import ./rules/cell { Cell, News }
import ./rules/lattice { Heading }
import ./rules/thread { Thread }
import ./rules/tip { Tip, full_load }
import ./rules/trade { Purse }

const cord_vigor = 90_000
const hair_vigor = 1500

// Lays a cord from a root to each of these pockets, and hairs from both the cords and the roots.
// Returns the tips that live on them.
pub fn sow(edit cells: [Cell], pockets: [Vec2], tip_count: Size, edit rng: Rng) -> List<Tip> {
  roots = cell.roots_of(cells)
  var cords = List<u32>()
  for pocket in pockets {
    nearest = roots.sorted_by(root => (planting.center_of(root) - pocket).length())
    cords.append(lay_cord(edit cells, nearest[20 + rng.below(150)], pocket))
  }

  starts = List.filled_by(1500, k => pick(if k % 3 == 0 { roots } else { cords }, edit rng))
  hairs = lay_hairs(edit cells, starts, edit rng)
  List.filled_by(tip_count, k => match k % 8 {
    0 | 1 => Tip {
      at: pick(cords, edit rng),
      errand: :sell,
      purse: Purse { sugar: 20, phosphorus: full_load },
    }
    2 | 3 => Tip { at: pick(cords, edit rng), errand: :fetch, purse: Purse { sugar: 60 } }
    else => Tip {
      at: pick(hairs, edit rng),
      errand: :scout,
      purse: Purse { sugar: 22 },
      heading: u8.wrap(k / 8),
    }
  })
}

fn pick(places: [u32], edit rng: Rng) -> u32 {
  rng.choice(places) else panic("nothing was planted")
}

// Returns the cord's cells, from the root to the pocket.
fn lay_cord(edit cells: [Cell], root: u32, pocket: Vec2) -> List<u32> {
  settle_on(edit cells[Int(root)], cord_vigor)
  var path: List<u32> = [root], place = root
  for _ in 0..400 {
    at = planting.center_of(place)
    if (pocket - at).length() < 2 { break }
    heading = heading_of(pocket - at, (noise(at / 13) - 0.5) * 1.7 + (noise(at / 4) - 0.5) * 0.7)
    place = extend(edit cells, place, heading, cord_vigor) else break
    path.push(place)
  }

  pass_word_back(edit cells, path)
  path
}

// A cord has news of whatever is at its end, which may be nothing if it was blocked on its way.
fn pass_word_back(edit cells: [Cell], path: [u32]) {
  var word = News { strength: cells[Int(path[path.size - 1])].posted_supply() }
  for k, place in reverse path {
    if k + 1 < path.size {
      from = lattice.ways.first_where(way => lattice.neighbor(place, way) == path[k + 1])
      word = News { strength: word.strength - min(word.strength, 50), from }
    }

    if word.strength > cells[Int(place)].supply.strength { cells[Int(place)].supply = word }
  }
}

fn heading_of(toward: Vec2, swerve: F32) -> Heading {
  u8.wrap(((toward.y.atan2(toward.x) + swerve) / tau * 256).round().to_int_clamped(-512, 512))
}

fn settle_on(edit root: Cell, vigor: u32) {
  root.thread.vigor = max(root.thread.vigor, vigor)
  root.demand = News { strength: max(root.demand.strength, 55_000) }
}

data Runner { place: u32, heading: Heading, left: Int }

// The hairs all grow together, and each stops when it runs into another.
fn lay_hairs(edit cells: [Cell], starts: [u32], edit rng: Rng) -> List<u32> {
  var runners = Deque<Runner>(), laid = List<u32>()
  for place in starts {
    if cells[Int(place)].is_root() { settle_on(edit cells[Int(place)], hair_vigor) }
    runners.push_back(Runner { place, heading: u8(rng.below(256)), left: 20 + rng.below(75) })
  }

  while runners.pop_front() is some(runner) {
    heading = runner.heading +% u8.wrap(rng.between(-10, 10))
    place = extend(edit cells, runner.place, heading, hair_vigor) else continue
    laid.push(place)
    if runner.left == 0 or cells[Int(place)].thread.graft is not none { continue }
    runners.push_back(Runner { place, heading, left: runner.left - 1 })
    if rng.chance(0.1) {
      turn = rng.between(25, 50) * (rng.below(2) * 2 - 1)
      runners.push_back(Runner {
        place,
        heading: heading +% u8.wrap(turn),
        left: runner.left * 3 / 4,
      })
    }
  }

  laid
}

// Grows a thread by one cell, or grafts it onto the one that's there. Returns where it has got to,
// or none if it's blocked.
fn extend(edit cells: [Cell], from: u32, heading: Heading, vigor: u32) -> u32? {
  parent = cells[Int(from)]
  stride = lattice.stride(parent.thread.spot, heading)
  (place, back) = (lattice.neighbor(from, stride.way), lattice.opposite(stride.way))
  if Int(place) >= cells.size or lattice.is_margin(place) { return none }

  edit here = cells[Int(place)]
  if here.thread.is_alive() {
    if here.thread.graft is not none or here.thread.is_joined(parent.thread, back) { return none }
    here.thread.graft = back
  } else {
    here.thread = Thread { vigor, stem: back, heading, spot: stride.spot, is_loose_end: false }
    here.demand = News {
      strength: parent.demand.strength - min(parent.demand.strength, 60),
      from: back,
    }
  }

  place
}
