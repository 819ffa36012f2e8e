// What the page's tests share: opening the orchard, and looking at places in it.
import shading { Vec2, vec2 }
import test_tabs { BrowserTab, TestColor, css, open_blank_tab, wait }
import ./census
import ./world { World }

// In a window of this size, a cell starts out as one pixel, and the ground is 190 pixels down.
pub fn open_orchard(is_drawn: Bool = true) -> BrowserTab {
  tab = open_blank_tab()
  tab.add_gpu()
  tab.resize(1024, 600)
  tab.set_frame_rate(10)
  tab.set_gpu_drawing(is_drawn)
  tab.visit("/")
  wait(200ms)
  tab
}

// If the page is paused, its orchard is then just as World.new makes it.
pub fn replant(tab: BrowserTab) {
  tab.click("About")
  tab.click("Plant a new orchard")
  wait(300ms)
}

// Drawing is slow in a test, so this draws only the last frame.
pub fn let_pass(tab: BrowserTab, time: Duration) {
  tab.set_gpu_drawing(false)
  wait(time)
  tab.set_gpu_drawing(true)
  wait(100ms)
}

pub fn ledger_of(world: World) -> List<Text> {
  now = census.take_of(world.market).read()
  [now.in_soil, now.in_fungus, now.in_trees, now.tips_awake, now.threads].map(
    figure => Int(figure).with_commas()
  )
}

// The rules are all in whole numbers, so the CPU can work out the very world that a paused page
// has.
pub fn twin_of(tab: BrowserTab, least_ticks: Int) -> World {
  var twin = World.new(1)
  for _ in 0..least_ticks { twin.step() }
  caught_up(twin, tab, 30)
}

pub fn caught_up(take twin: World, tab: BrowserTab, most_ticks: Int) -> World {
  for _ in 0..most_ticks {
    if ledger_of(twin) == tab.texts(css(".ledger dd")) { return twin }
    twin.step()
  }

  panic("the page's ledger matches none of the CPU's")
}

// What a screen reader is told without being asked.
pub fn announced(tab: BrowserTab) -> List<Text> {
  tab.texts(css("[aria-live], [role=status], [role=alert]")).filter(text => not text.is_blank())
}

pub fn color_at(tab: BrowserTab, x: F64, y: F64) -> TestColor {
  tab.color_at(css("canvas"), x, y + 190)
}

pub fn color_of(tab: BrowserTab, at: Vec2) -> TestColor { color_at(tab, F64(at.x), F64(at.y)) }

// How many of the pixels along a row pass a test.
pub fn count_along(
  tab: BrowserTab,
  from: Int,
  to: Int,
  y: F64,
  is_wanted: fn(TestColor) -> Bool,
) -> Int {
  var count = 0
  for x in from..to {
    if is_wanted(color_at(tab, F64(x), y)) { count += 1 }
  }

  count
}

// With one point, this is a tap.
pub fn drag_through(tab: BrowserTab, points: [(F64, F64)]) {
  for k, (x, y) in points {
    tab.point_at(css("canvas"), x, y + 190)
    if k == 0 { tab.pointer_down() }
  }

  tab.pointer_up()
}

// How many pixels wide a cell is, and which point is at the middle of a window of this size. A
// sign's bottom left corner is 12 cells east of its trunk and 6 above the ground.
pub fn view_of(tab: BrowserTab, width: F64, height: F64) -> (F64, Vec2) {
  (marcona, sonora) = (tab.bounding_box("Shade Marcona"), tab.bounding_box("Shade Sonora"))
  scale = (sonora.x - marcona.x) / 250
  (across, down) = (width / 2 - sonora.x, height / 2 - sonora.y - sonora.height)
  (scale, vec2(F32(649 + across / scale), F32(-6 + down / scale)))
}

pub fn tap(tab: BrowserTab, x: F64, y: F64) {
  drag_through(tab, [(x, y)])
  wait(300ms)
}

// The card's title and then its lines, or nothing if it's closed.
pub fn card(tab: BrowserTab) -> List<Text> { tab.texts(css(".inspection :is(h2, dl > div, p)")) }

pub fn brightness(color: TestColor) -> Int { Int(color.r) + color.g + color.b }

pub fn is_violet(color: TestColor) -> Bool {
  color.b > color.r > Int(color.g) + 15 and color.b > 90
}

pub fn is_gold(color: TestColor) -> Bool { color.r > 150 and color.r > color.g > Int(color.b) + 25 }

pub fn is_blossom(color: TestColor) -> Bool {
  color.r > 150 and color.r > Int(color.g) + 5 and color.b > 140
}

pub fn is_cyan(color: TestColor) -> Bool { color.r < 130 and color.g > 220 and color.b > 220 }
pub fn is_green(color: TestColor) -> Bool { color.g > color.r and color.g > Int(color.b) + 25 }
pub fn is_brown(color: TestColor) -> Bool { color.r > 70 and color.r > Int(color.b) + 25 }
pub fn is_clay(color: TestColor) -> Bool { color.r > 80 and color.r > Int(color.g) + 25 }
pub fn is_slate(color: TestColor) -> Bool { color.b > color.r and 85 < brightness(color) < 200 }
pub fn is_thread(color: TestColor) -> Bool { color.b > 70 and color.g > Int(color.r) + 8 }
