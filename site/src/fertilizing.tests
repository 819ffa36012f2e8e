// What comes of sprinkling fertilizer, in whole orchards. This takes a few minutes.
import shading { vec2 }
import ./census
import ./planting
import ./rules/almond
import ./rules/cell { Cell, TreeId, tree_count }
import ./rules/lattice
import ./wood
import ./world { World, ticks_per_second }

// A square of soil that's large enough to catch every pellet that's sprinkled at its middle.
data Patch { x: Int, y: Int }

fn Patch.has(self, place: Int, margin: Int = 0) -> Bool {
  max((place % lattice.width - @x).abs(), (place / lattice.width - @y).abs()) <= 14 + margin
}

// Whether an almond is about to rot close enough to leave grains of its own in the patch.
fn Patch.is_a_grave(self, world: World) -> Bool {
  world.market.almonds.items().any(fruit => {
    is_buried = fruit.has_fallen and fruit.lump.age >= almond.burial_age - 1
    is_buried and @has(fruit.lump.bed, margin: 9)
  })
}

fn Patch.total(self, world: World, measure: fn(Cell) -> Int) -> Int {
  var total = 0
  for place, here in world.market.cells.items() {
    if @has(place) { total += measure(here) }
  }

  total
}

fn Patch.grains(self, world: World) -> Int { @total(world, here => here.purse.phosphorus) }

fn Patch.threads(self, world: World) -> Int {
  @total(world, here => if here.thread.is_alive() { 1 } else { 0 })
}

// `left` is what was still in the patch when the count of `dug` grains stopped, and `sold` is how
// many of those grains went to a root.
data Harvest { dug: Int = 0, left: Int? = none, sold: Int = 0 }

// Runs the world, and follows each grain that a tip digs out of the patch, until an almond spoils
// the count. A tip is taken to part with its other grains first.
fn follow(edit world: World, patch: Patch, seconds: Int) -> Harvest {
  var harvest = Harvest {}, carried = List.filled(world.market.tips.size, 0)
  for _ in 0..seconds * ticks_per_second {
    if harvest.left is none and patch.is_a_grave(world) { harvest.left = patch.grains(world) }
    before = world.market.tips.items().map(tip => tip)
    world.step()
    for k, tip in world.market.tips.items() {
      (was, load) = (before[k], Int(tip.purse.phosphorus))
      if load > was.purse.phosphorus and harvest.left is none and patch.has(was.target()) {
        harvest.dug += load - was.purse.phosphorus
        carried[k] += load - was.purse.phosphorus
      } else if load < carried[k] {
        is_sale = was.errand != :spore and world.market.cells.items()[Int(was.at)].is_root()
        if is_sale { harvest.sold += carried[k] - load }
        carried[k] = load
      }
    }
  }

  harvest
}

fn ledger_total(world: World) -> Int { census.take_of(world.market).read().phosphorus() }

test "a handful of fertilizer in bare soil is found, and most is sold to the trees in a minute" {
  set_time_limit(60m)
  (season, patch) = each((1, Patch { x: 280, y: 80 }), (2, Patch { x: 310, y: 130 }))
  var world = World.new(season)
  stock = ledger_total(world)
  expect patch.threads(world) == 0

  middle = vec2(F32(patch.x), F32(patch.y))
  world.sprinkle(middle, middle, 10)
  expect world.added == 15_000

  harvest = follow(edit world, patch, 60)
  expect patch.threads(world) > 200

  // Any grains that were in the patch already, or were spilled there, are taken to be sold first.
  strays = harvest.dug + (harvest.left else patch.grains(world)) - world.added
  expect 0 <= strays and harvest.sold - strays > world.added / 2
  expect ledger_total(world) == stock + world.added
}

fn pass(edit world: World, seconds: Int) {
  for _ in 0..seconds * ticks_per_second { world.step() }
}

// Puts a handful under each trunk of an orchard of this age, ten cells above the bedrock. Returns
// the trees whose handfuls are still whole after three minutes. Only digging takes from the soil.
pub fn untouched_at_the_bedrock(season: Int, seconds_old: Int) -> List<Int> {
  var world = World.new(season), whole = List<(Int, Patch, Int)>()
  pass(edit world, seconds_old)
  for tree in 0..tree_count {
    middle = wood.foot_of(TreeId(tree)) + vec2(0, planting.depth - 10)
    patch = Patch { x: middle.x.to_int_clamped(0, 1023), y: planting.depth - 10 }
    whole.push((tree, patch, patch.grains(world) + 15_000))
    world.sprinkle(middle, middle, 10)
  }

  expect world.added == 60_000
  for _ in 0..180 / 5 {
    pass(edit world, 5)
    expect world.market.pellets.items().all(pellet => pellet.phosphorus == 0)
    whole.retain(((_, patch, grains)) => patch.grains(world) >= grains)
    if whole.is_empty() { break }
  }

  whole.map(((tree, _, _)) => tree)
}

// slow/ tries more orchards.
test "in the first orchard, tips dig at the bedrock under every trunk within three minutes" {
  set_time_limit(60m)
  expect untouched_at_the_bedrock(1, 30) == []
}
