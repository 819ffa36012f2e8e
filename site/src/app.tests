import shading { Vec2 }
import test_tabs { BrowserTab, TestColor, css, open_blank_tab, open_tab, wait }
import ./census
import ./look/almonds
import ./look/lens { knot }
import ./rules/cell { Cell }
import ./rules/almond
import ./rules/lattice

with test_tabs

// In a window of this size, a cell is one pixel, and the ground is 190 pixels down.
fn open_orchard() -> BrowserTab {
  tab = open_blank_tab()
  tab.add_gpu()
  tab.resize(1024, 600)
  tab.set_frame_rate(10)
  tab.visit("/")
  wait(300ms)
  tab
}

fn color_at(tab: BrowserTab, x: F64, y: F64) -> TestColor {
  tab.color_at(css("canvas"), x, y + 190)
}

// How many of the pixels along a row pass a test.
fn count_along(
  tab: BrowserTab,
  from: Int,
  to: Int,
  y: F64,
  is_wanted: fn(TestColor) -> Bool,
) -> Int {
  var count = 0
  for x in from..to {
    if is_wanted(color_at(tab, F64(x), y)) { count += 1 }
  }

  count
}

fn brightness(color: TestColor) -> Int { Int(color.r) + color.g + color.b }
fn is_violet(color: TestColor) -> Bool { color.b > color.r > Int(color.g) + 15 and color.b > 90 }

fn is_blossom(color: TestColor) -> Bool {
  color.r > 150 and color.r > Int(color.g) + 5 and color.b > 140
}

fn is_green(color: TestColor) -> Bool { color.g > color.r and color.g > Int(color.b) + 25 }
fn is_brown(color: TestColor) -> Bool { color.r > 70 and color.r > Int(color.b) + 25 }

// The middle of the richest cell of soil, which is too deep for any thread to have reached.
fn deep_pocket(world: World) -> (F64, F64) {
  cells = world.market.cells.items()
  place = List
      .filled_by(lattice.width * 100, k => lattice.width * 250 + k)
      .max_by(k => cells[k].purse.phosphorus)
    else panic("no soil")
  (F64(place % lattice.width), F64(place / lattice.width))
}

test "the first screen has sky, blossom, almonds, grass, roots and phosphorus, each in its place" {
  set_time_limit(20m)
  tab = open_orchard()
  sky = color_at(tab, 262, -180)
  expect sky.b > Int(sky.r) + 20
  expect brightness(color_at(tab, 512, -66)) > 740
  for foot in [137, 387, 637, 887] {
    expect count_along(tab, foot - 20, foot + 20, -105, is_blossom) > 10
    expect brightness(color_at(tab, F64(foot), -28)) < 200
    expect is_brown(color_at(tab, F64(foot), 3))
  }

  expect count_along(tab, 240, 280, -4, is_green) > 10
  expect brightness(color_at(tab, 500, 390)) < 110

  world = World.new(1)
  (x, y) = deep_pocket(world)
  expect is_violet(color_at(tab, x, y))

  // The ripest almonds are violet, unless a greener one hangs in front.
  ripest = almonds.stalks(world.limbs).filter(stalk => {
    world.market.almonds.items()[Int(stalk.number)].lump.phosphorus > almond.ripe * 3 / 4
  })

  expect ripest.count(stalk => is_violet(color_at(tab, F64(stalk.at.x), F64(stalk.at.y))))
    > ripest.size * 3 / 4
}

fn is_gold(color: TestColor) -> Bool { color.r > 150 and color.r > color.g > Int(color.b) + 40 }

fn let_grow(tab: BrowserTab, time: Duration) {
  tab.set_gpu_drawing(false)
  wait(time)
  tab.set_gpu_drawing(true)
  wait(100ms)
}

fn color_of(tab: BrowserTab, at: Vec2) -> TestColor { color_at(tab, F64(at.x), F64(at.y)) }

// About forty of the cells that pass a test, from all over the soil.
fn some_cells(world: World, is_wanted: fn(Cell) -> Bool) -> List<Vec2> {
  var found = List<Vec2>()
  for place, here in world.market.cells.items() {
    if is_wanted(here) { found.push(knot(world.market.cells.items(), u32(place))) }
  }

  List.filled_by(40, k => found[k * found.size / 40])
}

test "threads spread from the gold nodules on the roots" {
  set_time_limit(20m)
  tab = open_orchard()
  var twin = World.new(1)
  expect some_cells(twin, here => here.is_root()).count(at => is_gold(color_of(tab, at))) > 30

  // The CPU works out the same world as the GPU does, so it knows where the threads will be.
  for _ in 0..45 { twin.step() }
  ends = some_cells(
    twin,
    here => here.thread.is_loose_end and here.thread.vigor > 700 and not here.is_root(),
  )
  before = ends.map(at => brightness(color_of(tab, at)))
  let_grow(tab, 1500ms)
  expect List.filled_by(40, k => k).count(k => brightness(color_of(tab, ends[k])) > before[k] + 30)
    > 30
}

// With one point, this is a tap.
fn drag_through(tab: BrowserTab, points: [(F64, F64)]) {
  for k, (x, y) in points {
    tab.point_at(css("canvas"), x, y + 190)
    if k == 0 { tab.pointer_down() }
  }

  tab.pointer_up()
}

test "tapping a tree unrolls its awning and darkens it, and its sign rolls the awning up" {
  set_time_limit(20m)
  tab = open_orchard()
  tab.click("Pause")
  expect tab.texts(css(".sign small")) == List.filled(4, Text("bids 38 sugar"))
  (in_the_sun, next_door) =
    (brightness(color_at(tab, 330, -45)), brightness(color_at(tab, 580, -45)))

  drag_through(tab, [(387, -90)])
  let_grow(tab, 1s)
  expect tab.texts(css(".sign[aria-pressed=true] strong")) == ["Marcona"]
  expect count_along(tab, 360, 416, -152, color => color.r > 130 and color.g < 100) > 20
  expect brightness(color_at(tab, 330, -45)) < in_the_sun * 2 / 3
  expect brightness(color_at(tab, 580, -45)) == next_door
  expect tab.bounding_box("Shade Marcona").x == 399

  tab.click("Shade Marcona")
  let_grow(tab, 1s)
  expect brightness(color_at(tab, 330, -45)) == in_the_sun
}

fn is_clay(color: TestColor) -> Bool { color.r > 80 and color.r > Int(color.g) + 25 }

test "fertilizer and the spade each leave their mark where they're used" {
  set_time_limit(20m)
  tab = open_orchard()
  stock = census.take_of(World.new(1).market).read().phosphorus()
  expect tab.texts(css(".total")) == ["{stock.with_commas()} grains of phosphorus"]
  expect count_along(tab, 490, 510, 380, is_violet) == 0
  drag_through(tab, [(500, 380)])
  wait(100ms)
  expect count_along(tab, 490, 510, 372, color => color.b > 230) > 0

  tab.click("Cut")
  expect count_along(tab, 640, 660, 385, is_clay) == 0
  drag_through(tab, [(600, 385), (700, 385)])
  let_grow(tab, 1s)
  expect count_along(tab, 490, 510, 380, is_violet) > 3
  expect tab.texts(css(".total"))
    == ["{(stock + 15_000).with_commas()} grains of phosphorus, 15,000 from you"]
  expect count_along(tab, 640, 660, 385, is_clay) > 3
}

test "a browser with no GPU is told why there's nothing to see" {
  expect open_tab("/").is_visible("This page needs WebGPU.")
}
