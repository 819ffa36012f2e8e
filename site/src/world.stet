// The orchard and the market beneath it.
import random
import shading { Vec2, direction, saturate }
import ./books/books { Books }
import ./mycelium
import ./planting
import ./rules/cell { TreeId, tree_count }
import ./rules/fertilizer { pellet_grains }
import ./rules/market { Market }
import ./rules/sunlight
import ./rules/tally
import ./wood { Limb }

pub const tip_count = 100_000
pub const ticks_per_second = 30

// The gardener's sack holds far more than the world starts with, but it isn't bottomless.
const sack = 600_000_000

const ticks_to_undo = 30 * ticks_per_second

// The last pour can be undone from when the tool is lifted until it's `final`.
type PourStage = under_way | lifted(ticks_left: Int) | final

// `shade` is how far each tree's awning is unrolled, from 0 to 1, and `added` is how many grains
// the gardener has sprinkled and not taken back.
pub type World {
  pub readonly market: Market,
  pub readonly books: Books,
  pub readonly limbs: List<Limb>,
  pub readonly shade: [F32; tree_count] = [0; tree_count],
  pub readonly added: Int = 0,
  pour_stage: PourStage = :final,
}
  // Each tree's books balance to the grain, as they do on the first day.
  claim every method {
    if (old @books).balance_in(old @market) and old @market.tick < books.most_ticks {
      @books.balance_in(@market)
    }
  }

  // Only sprinkling adds phosphorus, and only Undo takes any away.
  claim every method except [sprinkle, undo] {
    @market.phosphorus() == old @market.phosphorus() and @added == old @added
  }

  // What went before the last pour stays the gardener's, whatever is undone.
  claim every method {
    if (old @market).is_tallied() {
      @market.is_tallied()
        and @added - @market.last_pour.grains() >= old @added - old @market.last_pour.grains()
    }
  }

pub fn World.new(seed: Int) -> World {
  claim result.books.balance_in(result.market)
  claim result.market.is_tallied() and result.market.last_pour.grains() == result.added == 0

  var rng = random.new(seed), roots = List<Limb>(), crowns = List<Limb>()
  for tree in 0..tree_count {
    roots.append(wood.roots(TreeId(tree), edit rng))
    crowns.append(wood.crown(TreeId(tree), edit rng))
  }

  pockets = planting.pockets(edit rng)
  var cells = planting.soil(roots, pockets, edit rng)
  tips = mycelium.sow(edit cells, first_finds(pockets), tip_count, edit rng)
  crop = planting.crop(edit rng)
  World {
    market: Market.new(cells, tips, crop),
    books: Books.new(cells, crop),
    limbs: roots + crowns,
  }
}

// Each tree's fungus has already found a few of the pockets near it.
fn first_finds(pockets: [Vec2]) -> List<Vec2> {
  var found = List<Vec2>()
  for tree in 0..tree_count {
    below = wood.foot_of(TreeId(tree)) + shading.vec2(0, 200)
    nearest = pockets.sorted_by(pocket => (pocket - below).length())
    found.extend([nearest[0], nearest[3], nearest[6], nearest[9]])
  }

  found
}

pub fn World.move_awnings(edit self, shaded: [Bool; tree_count], seconds: F32) {
  for tree, edit unrolled in @shade {
    unrolled = saturate(if shaded[tree] { unrolled + seconds } else { unrolled - seconds })
  }
}

// Scatters pellets along a line. Any that miss the soil stay in the sack. The first to land
// since the tool was lifted starts a new pour.
pub fn World.sprinkle(edit self, from: Vec2, to: Vec2, pellets: Int) {
  claim @added >= old @added and @added - old @added <= max(pellets, 0) * pellet_grains
  claim @added == old @added or @added < sack + pellet_grains
  claim if old @market.phosphorus() - old @added < 3_000_000_000 {
    @market.phosphorus() - old @market.phosphorus() == @added - old @added
  }

  // A new pour has nothing in it from an earlier one, and one that misses changes nothing.
  spec is_new = (old @market).is_tallied() and old @pour_stage is not :under_way
  claim if is_new and @added > old @added { @market.last_pour.grains() <= @added - old @added }
  claim if @added == old @added { identical(self, old self) } else { @pour_stage is :under_way }

  for k in 0..pellets {
    invariant if is_new {
      @market.is_tallied() and (@pour_stage is :under_way) == (@added > old @added)
    }

    seed = @added + k
    scatter = direction(shading.random(seed) * 99) * (shading.random(-seed) * 7)
    bed = planting.cell_under(from.mix(to, F32(k + 1) / F32(pellets)) + scatter) else continue
    if @added >= sack { return }
    if @pour_stage is not :under_way { @market.keep_pour() }
    @pour_stage = :under_way
    spec before = @market
    @market.sprinkle(bed)
    proof @books.outlast_gardening(@market, before)
    @added += pellet_grains
  }
}

pub fn World.end_pour(edit self) {
  if @pour_stage is :under_way { @pour_stage = :lifted(ticks_to_undo) }
}

pub fn World.can_undo(self) -> Bool { @pour_stage is :lifted(_) }

// Puts what's left of the last pour back in the sack, and returns how many grains that is, or none
// if there's no pour to undo. It waits for the GPU to count them.
pub fn World.undo(edit self) -> Int? {
  claim (result is not none) == old @can_undo() and not @can_undo()
  claim if result is none { identical(self, old self) }
  claim if result is some(grains) and (old @market).is_tallied() {
    grains == old @added - @added == old @market.phosphorus() - @market.phosphorus()
      and tally.is_taken_out(@market.pellets.items(), @market.cells.items(), (old @market).tally())
  }

  if not @can_undo() { return none }
  grains = await @market.last_pour.count()
  @market.take_back()
  (@added, @pour_stage) = (@added - grains, :final)
  proof @books.outlast_gardening(@market, old @market)
  grains
}

pub fn World.cut(edit self, from: Vec2, to: Vec2) {
  @market.cut(planting.point_under(from), planting.point_under(to))
  proof @books.outlast_gardening(@market, old @market)
}

pub fn World.step(edit self) {
  var light = sunlight.full_sun
  for tree, unrolled in @shade {
    light[tree] = u8((255 * (1 - unrolled)).to_int_clamped(0, 255))
  }

  @market.step(light)
  @books.write_up(@market)
  proof @books.keep_up(@market, old @books, old @market)
  if @pour_stage is :lifted(ticks_left) {
    @pour_stage = if ticks_left > 1 { :lifted(ticks_left - 1) } else { :final }
    if @pour_stage is :final { @market.keep_pour() }
  }
}
