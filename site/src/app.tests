import test_tabs { BrowserTab, TestColor, css, open_blank_tab, open_tab, wait }
import ./rules/lattice

with test_tabs

// In a window of this size, a cell is one pixel, and the ground is 190 pixels down.
fn open_orchard() -> BrowserTab {
  tab = open_blank_tab()
  tab.add_gpu()
  tab.resize(1024, 600)
  tab.set_frame_rate(10)
  tab.visit("/")
  wait(300ms)
  tab
}

fn color_at(tab: BrowserTab, x: F64, y: F64) -> TestColor {
  tab.color_at(css("canvas"), x, y + 190)
}

// How many of the pixels along a row pass a test.
fn count_along(
  tab: BrowserTab,
  from: Int,
  to: Int,
  y: F64,
  is_wanted: fn(TestColor) -> Bool,
) -> Int {
  var count = 0
  for x in from..to {
    if is_wanted(color_at(tab, F64(x), y)) { count += 1 }
  }

  count
}

fn brightness(color: TestColor) -> Int { Int(color.r) + color.g + color.b }
fn is_violet(color: TestColor) -> Bool { color.b > color.r > Int(color.g) + 15 and color.b > 90 }

fn is_blossom(color: TestColor) -> Bool {
  color.r > 150 and color.r > Int(color.g) + 5 and color.b > 140
}

fn is_green(color: TestColor) -> Bool { color.g > color.r and color.g > Int(color.b) + 25 }
fn is_brown(color: TestColor) -> Bool { color.r > 70 and color.r > Int(color.b) + 25 }

// The middle of the richest cell of soil, which is too deep for any thread to have reached.
fn deep_pocket(world: World) -> (F64, F64) {
  cells = world.market.cells.items()
  place = List
      .filled_by(lattice.width * 100, k => lattice.width * 250 + k)
      .max_by(k => cells[k].purse.phosphorus)
    else panic("no soil")
  (F64(place % lattice.width), F64(place / lattice.width))
}

test "the first screen has sky, blossom, grass, roots and phosphorus, each in its place" {
  set_time_limit(4m)
  tab = open_orchard()
  sky = color_at(tab, 262, -180)
  expect sky.b > Int(sky.r) + 20
  expect brightness(color_at(tab, 512, -66)) > 740
  for foot in [137, 387, 637, 887] {
    expect count_along(tab, foot - 20, foot + 20, -105, is_blossom) > 10
    expect brightness(color_at(tab, F64(foot), -28)) < 200
    expect is_brown(color_at(tab, F64(foot), 3))
  }

  expect count_along(tab, 240, 280, -4, is_green) > 10
  expect brightness(color_at(tab, 500, 390)) < 110

  (x, y) = deep_pocket(World.new(1))
  expect is_violet(color_at(tab, x, y))
}

test "a browser with no GPU is told why there's nothing to see" {
  expect open_tab("/").is_visible("This page needs WebGPU.")
}
