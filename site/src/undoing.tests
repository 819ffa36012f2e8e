// Undoing a pour, in whole orchards on the CPU.
import shading { Vec2, vec2 }
import ./census
import ./rules/cell { Cell }
import ./rules/lattice
import ./world { World, ticks_per_second }

const far_corner = vec2(20, 265)

fn put_a_handful(edit world: World, at: Vec2) {
  world.sprinkle(at, at, 10)
  world.end_pour()
}

fn run(edit world: World, ticks: Int) {
  for _ in 0..ticks { world.step() }
}

fn ledger(world: World) -> census.Census { census.take_of(world.market).read() }

fn has_pellets(world: World) -> Bool {
  world.market.pellets.items().any(pellet => pellet.phosphorus > 0)
}

test "a handful that has melted in the far corner is undone, as if it had never been" {
  set_time_limit(30m)
  var orchard = World.new(1)
  put_a_handful(edit orchard, far_corner)
  run(edit orchard, 150)
  expect not has_pellets(orchard) and ledger(orchard).in_soil == 2_137_837
  expect orchard.undo() == 15_000
  expect ledger(orchard).in_soil == 2_122_837 and orchard.added == 0

  run(edit orchard, 750)
  now = ledger(orchard)
  expect (now.in_soil, now.in_fungus, now.in_trees) == (2_115_419, 143_286, 929_880)
  expect now.threads == 79_672
}

test "a pour of 200 pellets, some of which have made way, is undone down to the last cell" {
  var orchard = World.new(1)
  before = orchard.market.cells.items().map(here => here)
  orchard.sprinkle(vec2(200, 150), vec2(500, 150), 100)
  orchard.sprinkle(vec2(500, 150), vec2(800, 150), 100)
  orchard.end_pour()
  expect orchard.added == 300_000 and orchard.market.cells.items() != before

  expect orchard.undo() == 300_000
  expect orchard.added == 0 and not has_pellets(orchard)
  expect orchard.market.cells.items() == before
}

test "a handful in the far corner all goes back after 29 seconds, and stays after 31" {
  set_time_limit(30m)
  var orchard = World.new(1)
  put_a_handful(edit orchard, far_corner)
  run(edit orchard, 29 * ticks_per_second)
  var later = copy orchard
  expect orchard.undo() == 15_000

  run(edit later, 2 * ticks_per_second)
  expect not later.can_undo() and later.undo() is none
  expect later.added == 15_000 and ledger(later).phosphorus() == 3_203_585
}

test "what the tips have dug out of a handful stays with them, and is still the gardener's" {
  set_time_limit(30m)
  var orchard = World.new(1)
  put_a_handful(edit orchard, vec2(387, 110))
  run(edit orchard, 5 * ticks_per_second)
  before = ledger(orchard)
  grains = orchard.undo() else panic("it's been only five seconds")
  expect 0 < grains < 15_000 and orchard.added == 15_000 - grains
  expect ledger(orchard) == census.Census { ..before, in_soil: before.in_soil - u32(grains) }
  expect ledger(orchard).phosphorus() == 3_188_585 + orchard.added
}

fn checksum(orchard: World) -> Int {
  var sum = 0
  for here in orchard.market.cells.items() {
    sum = (sum * 31 + here.purse.phosphorus + here.purse.sugar + here.thread.vigor) % 1_000_000_007
  }

  for tip in orchard.market.tips.items() {
    sum = (sum * 31 + tip.at + tip.purse.phosphorus + tip.purse.sugar) % 1_000_000_007
  }

  sum
}

test "an orchard in which nothing is undone plays out as it did before there was an Undo" {
  set_time_limit(30m)
  var orchard = World.new(1)
  orchard.sprinkle(vec2(200, 150), vec2(800, 150), 200)
  orchard.end_pour()
  run(edit orchard, 15)
  put_a_handful(edit orchard, vec2(387, 110))
  orchard.cut(vec2(600, 20), vec2(700, 120))
  orchard.move_awnings([false, true, false, false], 1)
  run(edit orchard, 915)
  put_a_handful(edit orchard, vec2(387, 110))
  run(edit orchard, 30)

  // The program of that time gave this figure.
  expect checksum(orchard) == 844_869_915
}

fn small_plot() -> World { world.bare(List.filled(lattice.width * 16, Cell {})) }

test "a pour's 30 seconds start when the tool is lifted, and one that misses adds none" {
  set_time_limit(5m)
  var plot = small_plot()
  plot.sprinkle(vec2(50, 8), vec2(50, 8), 3)
  run(edit plot, 31 * ticks_per_second)
  expect not plot.can_undo()

  plot.end_pour()
  run(edit plot, 899)
  put_a_handful(edit plot, vec2(50, 400))
  var later = copy plot
  expect plot.undo() == 4500

  later.step()
  expect later.undo() is none
}

type FewTicks = u8 where it < 32
type Deed = sprinkle(pellets: u8) | miss | lift | wait(FewTicks) | undo

test "whatever the gardener does, Undo takes back the last pour that landed, whole and once" (
  deeds: [Deed; 12],
) {
  set_time_limit(5m)
  var plot = small_plot(), kept = 0, under_way = 0, undoable = 0
  for deed in deeds {
    match deed {
      :sprinkle(pellets) => {
        plot.sprinkle(vec2(50, 8), vec2(60, 8), pellets)
        if pellets > 0 { (kept, undoable) = (kept + undoable, 0) }
        under_way += Int(pellets) * 1500
      }
      :miss => plot.sprinkle(vec2(50, 400), vec2(60, 400), 10)
      :lift => {
        plot.end_pour()
        (undoable, under_way) = (undoable + under_way, 0)
      }
      :wait(ticks) => run(edit plot, ticks)
      :undo => {
        expect plot.undo() == if undoable > 0 { some(undoable) } else { none }
        undoable = 0
      }
    }

    expect plot.can_undo() == (undoable > 0)
    expect plot.added == kept + under_way + undoable == ledger(plot).phosphorus()
  }
}
