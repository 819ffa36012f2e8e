import shading { Vec2, vec2 }
import test_tabs { BoundingBox, BrowserTab, becomes_true, css, open_tab, wait }
import ./bookkeeping
import ./browsing {
  brightness, color_at, color_of, count_along, drag_through, let_pass, open_orchard, replant,
}
import ./browsing {
  is_blossom, is_brown, is_clay, is_gold, is_green, is_slate, is_thread, is_violet,
}
import ./browsing { announced, ledger_of, twin_of, view_of }
import ./census
import ./look/almonds
import ./look/lens { knot }
import ./rules/almond
import ./rules/cell { Cell }

with test_tabs

// Twenty of the cells that pass a test, from all over the soil.
fn some_cells(world: World, is_wanted: fn(Cell, Vec2) -> Bool) -> List<Vec2> {
  var found = List<Vec2>()
  for place, here in world.market.cells.items() {
    at = knot(world.market.cells.items(), u32(place))
    if is_wanted(here, at) { found.push(at) }
  }

  List.filled_by(20, k => found[k * found.size / 20])
}

test "the first screen has sky, blossom, almonds, grass, roots, ore and rock, each in its place" {
  set_time_limit(80m)
  tab = open_orchard()
  sky = color_at(tab, 262, -180)
  expect sky.b > Int(sky.r) + 20
  expect brightness(color_at(tab, 512, -66)) > 740
  expect count_along(tab, 240, 280, -4, is_green) > 10
  expect brightness(color_at(tab, 500, 390)) < 110

  // The bedrock is paler than the soil that lies on it.
  expect count_along(tab, 20, 60, 276, is_slate) == 0
  expect count_along(tab, 20, 60, 290, is_slate) > 25
  for foot in [137, 387, 637, 887] {
    expect count_along(tab, foot - 20, foot + 20, -105, is_blossom) > 10
    expect brightness(color_at(tab, F64(foot), -28)) < 200
    expect is_brown(color_at(tab, F64(foot), 3))
  }

  world = World.new(1)
  nodules = some_cells(world, (here, _) => here.is_root())
  expect nodules.count(at => is_gold(color_of(tab, at))) > 15
  ore = some_cells(world, (here, _) => here.purse.phosphorus > 400 and not here.thread.is_alive())
  expect ore.count(at => is_violet(color_of(tab, at))) > 15

  // The ripest almonds are violet, unless a greener one hangs in front.
  crop = world.market.almonds.items()
  ripest = almonds.stalks(world.limbs)
    .filter(stalk => crop[Int(stalk.number)].lump.phosphorus > almond.ripe * 3 / 4)
  expect ripest.count(stalk => is_violet(color_of(tab, stalk.at))) > ripest.size * 3 / 4
}

test "the GPU's world is the CPU's, and its threads, grains and worms are drawn where they are" {
  set_time_limit(120m)
  tab = open_orchard()
  tab.click("Hurry")
  let_pass(tab, 1200ms)
  tab.click("Pause")
  let_pass(tab, 600ms)
  twin = twin_of(tab, 145)
  expect tab.texts(css(".sign .rate")) == bookkeeping.signs_of(twin)

  crop = twin.market.almonds.items()
  stalk =
    almonds.stalks(twin.limbs).max_by(one => crop[Int(one.number)].lump.age) else panic("no crop")
  fallen = crop[Int(stalk.number)]
  expect fallen.lump.age > almond.landing_age
  expect is_violet(color_of(tab, stalk.journey(fallen, F32(fallen.lump.age))))
  expect is_clay(color_of(tab, stalk.journey(fallen, F32(fallen.lump.age) + 26)))

  // Zooming keeps the middle of the window still. The signs, which are 250 cells apart, give the
  // scale.
  middle = vec2(512, 110)
  for _ in 0..4 { tab.scroll_by(css("canvas"), 0, -700) }
  wait(100ms)
  scale = F32(tab.bounding_box("Shade Sonora").x - tab.bounding_box("Shade Marcona").x) / 250
  expect 3 < scale < 3.6

  hairs = some_cells(twin, (here, at) => {
    (at - middle).length() < 60 and 1000 < here.thread.vigor < 5000 and here.crowd == 0
  })

  expect hairs.count(at => is_thread(color_of(tab, middle + (at - middle) * scale))) > 14

  // A cord has a stream of each color.
  cords = some_cells(
    twin,
    (here, at) => (at.x - 512).abs() < 145
      and (at.y - 110).abs() < 80
      and here.thread.vigor > 100_000,
  ).map(at => middle + (at - middle) * scale)
  expect cords.count(at => count_along(tab, near(at) - 6, near(at) + 6, F64(at.y), is_violet) > 0)
    > 14
  expect cords.count(at => count_along(tab, near(at) - 6, near(at) + 6, F64(at.y), is_gold) > 0) > 8

  // With prices showing, a thread that has heard of a high one is gold.
  tab.click("Prices")
  wait(100ms)
  in_the_know = some_cells(
    twin,
    (here, at) => is_in_view(at) and here.demand.strength > 58_000 and here.thread.vigor > 9000,
  )
  expect in_the_know.count(at => is_gold(color_of(tab, middle + (at - middle) * scale))) > 17
}

fn is_in_view(at: Vec2) -> Bool { (at.x - 512).abs() < 145 and (at.y - 110).abs() < 80 }
fn near(at: Vec2) -> Int { at.x.to_int_clamped(0, 1023) }

test "tapping a tree unrolls its awning and darkens it, and its sign rolls the awning up" {
  set_time_limit(80m)
  tab = open_orchard()
  tab.click("Pause")
  expect tab.texts(css(".sign small")) == List.filled(4, Text("bids 38 sugar"))
  in_the_sun = brightness(color_at(tab, 330, -35))
  next_door = brightness(color_at(tab, 580, -35))

  drag_through(tab, [(387, -90)])
  let_pass(tab, 1s)
  expect tab.texts(css(".sign[aria-pressed=true] strong")) == ["Marcona"]
  expect count_along(tab, 360, 416, -152, color => color.r > 130 and color.g < 100) > 20
  expect brightness(color_at(tab, 330, -35)) < in_the_sun * 2 / 3
  expect brightness(color_at(tab, 580, -35)) == next_door
  expect tab.bounding_box("Shade Marcona").x == 399

  tab.click("Shade Marcona")
  let_pass(tab, 1s)
  expect brightness(color_at(tab, 330, -35)) == in_the_sun
}

test "fertilizer and the spade each leave their mark where they're used" {
  set_time_limit(80m)
  tab = open_orchard()
  stock = census.take_of(World.new(1).market).read().phosphorus()
  expect tab.texts(css(".total")) == ["{stock.with_commas()} grains of phosphorus"]
  expect count_along(tab, 40, 60, 265, is_violet) == 0
  drag_through(tab, [(50, 265)])
  wait(100ms)
  expect count_along(tab, 40, 60, 257, color => color.b > 230) > 0

  tab.click("Cut")
  expect count_along(tab, 90, 110, 270, is_clay) == 0
  drag_through(tab, [(70, 270), (150, 270)])
  let_pass(tab, 1s)
  expect count_along(tab, 40, 60, 265, is_violet) > 3
  expect count_along(tab, 90, 110, 270, is_clay) > 3
  expect tab.texts(css(".total"))
    == ["{(stock + 15_000).with_commas()} grains of phosphorus, 15,000 from you"]
}

test "taps of the spade while there's no orchard leave no trench in the next one" {
  set_time_limit(80m)
  tab = open_orchard(is_drawn: false)
  tab.click("Pause")
  tab.click("Cut")
  tab.lose_gpu()
  wait(1s)
  drag_through(tab, [(100, 60)])
  drag_through(tab, [(900, 60)])
  wait(8s)
  expect tab.texts(css(".ledger dd")) == ledger_of(World.new(1))
}

test "the keys work, a new orchard can be planted, and the page outlives its GPU" {
  set_time_limit(80m)
  tab = open_orchard(is_drawn: false)
  expect tab.texts(css(".caption p"))[1]
    == "Tap a tree to shade it. Drag in the soil to fertilize it."
  for key in ["s", "c", "3"] { tab.press(key) }
  expect tab.texts(css(".toolbar [aria-pressed=true]")) == ["Cut", "Pause"]
  expect tab.texts(css(".sign[aria-pressed=true] strong")) == ["Sonora"]
  expect tab.texts(css(".caption p"))[1] == "Tap a tree to shade it. Drag across a cord to cut it."

  tab.press("+")
  expect tab.bounding_box("Shade Marcona").x < 390

  replant(tab)
  second_orchard = ledger_of(World.new(2))
  expect tab.texts(css(".ledger dd")) == second_orchard
  expect tab.count(css(".sign[aria-pressed=true], dialog")) == 0
  expect tab.texts(css(".sign .rate")) == List.filled(4, Text("no deals"))

  tab.lose_gpu()
  wait(3s)
  expect tab.is_visible("This page needs WebGPU.")
  wait(5s)
  expect tab.texts(css(".ledger dd")) == second_orchard
}

const restart_notice =
  "The browser took the GPU away, so the orchard has started again from its first day."

test "an orchard that a lost GPU has restarted says so for ten seconds, and no other does" {
  set_time_limit(80m)
  tab = open_orchard(is_drawn: false)
  wait(600ms)
  tab.press("s")
  expect announced(tab) == []
  expect tab.texts(css(".ledger dd")) != ledger_of(World.new(1))

  // The GPU may be gone for longer than the notice lasts.
  tab.lose_gpu(missing_for: 30s)
  wait(29s)
  expect announced(tab) == []
  expect becomes_true(5s, () => tab.count(css(".ledger dd")) > 0)
  expect tab.texts(css(".ledger dd")) == ledger_of(World.new(1))
  wait(10s)
  expect tab.is_visible(restart_notice)
  expect announced(tab).any(text => text.contains(restart_notice))

  replant(tab)
  expect announced(tab) == [] and not tab.is_visible(restart_notice)
}

test "Prices explains each of its four colors, and About suggests something to inspect" {
  set_time_limit(80m)
  tab = open_orchard(is_drawn: false)
  for key in ["s", "p", "e"] { tab.press(key) }
  expect tab.texts(css(".caption p")) == [
    "Gold threads know of a good price, green of a middling one, blue of a poor one, and red of none.",
    "Tap a tree, a root or a tip to inspect it. Drag to look around.",
  ]

  tab.click("About")
  expect tab.has_text(css(".about ul"), "Inspect a violet tip")
}

test "+ zooms in once About, which says so, has been closed" {
  set_time_limit(80m)
  tab = open_orchard(is_drawn: false)
  tab.click("About")
  tab.click("Close")
  tab.press("+")
  expect tab.bounding_box("Shade Marcona").x < 390
}

// Where Marcona's sign is after each of the keys that move the view, the last of which zooms out.
fn tour_by_keys(tab: BrowserTab) -> List<(F64, F64)> {
  var places = List<(F64, F64)>()
  for key in ["+", "+", "right", "down", "left", "up", "-", "0"] {
    tab.press(key)
    sign = tab.bounding_box("Shade Marcona")
    places.push((sign.x, sign.y))
  }

  places
}

test "the keys move the view in the same way, whichever button has the focus" {
  set_time_limit(80m)
  tab = open_orchard(is_drawn: false)
  tab.press("s")

  // Undo can't have the focus until there's a pour.
  browsing.tap(tab, 300, 150)
  expected = tour_by_keys(tab)
  for k in 1..expected.size { expect expected[k] != expected[k - 1] }
  for _ in 0..tab.count(css("button")) {
    tab.press("tab")
    expect tab.count(css("button:focus")) == 1
    expect tour_by_keys(tab) == expected
  }
}

test "a gardener with only a keyboard can cut and fertilize, where the marker is" {
  set_time_limit(80m)
  tab = open_orchard(is_drawn: false)
  tab.press("s")
  replant(tab)
  expect tab.count(css(".marker")) == 0

  // The marker starts at the middle of the window, which is at (512, 110) in the soil.
  for key in [
    "c", "j", "j", "j", "j", "j", "i", "i", "l", "k", "shift+j", "shift+i", "f", "shift+k",
    "shift+l",
  ] {
    tab.press(key)
  }

  tab.key_down("k")
  tab.key_repeat("k")
  tab.key_up("k")
  ring = tab.bounding_box(css(".marker"))
  expect (ring.x + ring.width / 2, ring.y + ring.height / 2) == (448, 190 + 126)

  var twin = World.new(2)
  twin.cut(vec2(448, 94), vec2(432, 94))
  twin.cut(vec2(432, 94), vec2(432, 78))
  twin.sprinkle(vec2(432, 78), vec2(448, 94), 20)
  wait(1s)
  expect ledger_of(twin)[4] != ledger_of(World.new(2))[4]
  expect tab.texts(css(".ledger dd")) == ledger_of(twin)
}

test "a shaded tree's sign turns from a bid to an ask" {
  set_time_limit(80m)
  tab = open_orchard(is_drawn: false)
  tab.click("Shade Sonora")
  tab.click("Pause")
  wait(1s)
  tab.click("Hurry")
  wait(2s)
  signs = tab.texts(css(".sign small"))
  expect signs[2] == "asks 1 sugar"
  expect signs.count(sign => sign.starts_with("bids ")) == 3
}

test "on a phone, the panels fit and don't overlap" {
  set_time_limit(80m)
  tab = open_orchard(is_drawn: false)
  tab.resize(360, 740)
  wait(100ms)
  (ledger, sign) = (tab.bounding_box(css(".ledger")), tab.bounding_box("Shade Marcona"))
  (caption, last_button) = (tab.bounding_box(css(".caption")), tab.bounding_box("About"))
  expect ledger.x + ledger.width <= 360 and ledger.y + ledger.height < sign.y
  expect last_button.x + last_button.width <= 360 and caption.y + caption.height < last_button.y
}

fn lies_within(inner: BoundingBox, outer: BoundingBox) -> Bool {
  outer.x <= inner.x
    and inner.x + inner.width <= outer.x + outer.width
    and outer.y <= inner.y
    and inner.y + inner.height <= outer.y + outer.height
}

fn window_of(width: Int, height: Int) -> BoundingBox {
  BoundingBox { x: 0, y: 0, width: F64(width), height: F64(height) }
}

test "in any window, each of the toolbar's buttons can be read whole, clear of the other panels" {
  set_time_limit(80m)
  tab = open_orchard(is_drawn: false)
  tab.press("s")
  expect tab.texts(css(".toolbar button"))
    == ["Fertilize", "Cut", "Move", "Inspect", "Undo", "Prices", "Pause", "Hurry", "About"]

  // The style sheet changes at 440, 860, 920 and 1279.
  for width in [320, 360, 390, 441, 860, 861, 921, 1279, 1280] {
    resize(tab, width, 800)
    toolbar = tab.bounding_box(css(".toolbar"))
    expect lies_within(toolbar, window_of(width, 800))
    expect not tab.bounding_boxes(css(".ledger, .caption")).any(panel => panel.overlaps(toolbar))

    buttons = tab.bounding_boxes(css(".toolbar button"))
    for k, label in tab.bounding_boxes(css(".toolbar button > span")) {
      expect lies_within(label, buttons[k]) and lies_within(buttons[k], toolbar)
    }
  }
}

test "on a phone that's on its side, all four signs are whole" {
  set_time_limit(80m)
  tab = open_orchard(is_drawn: false)
  tab.press("s")
  for (width, height) in [(568, 320), (667, 375), (932, 430), (800, 390)] {
    resize(tab, width, height)
    signs = tab.bounding_boxes(css(".sign"))
    expect signs.count(sign => lies_within(sign, window_of(width, height))) == 4
    for k in 1..4 { expect not signs[k].overlaps(signs[k - 1]) }
  }

  for panel in tab.bounding_boxes(css(".ledger, .caption, .toolbar")) {
    expect not tab.bounding_boxes(css(".sign")).any(sign => sign.overlaps(panel))
  }
}

test "a browser with no GPU is told why there's nothing to see" {
  expect open_tab("/").is_visible("This page needs WebGPU.")
}

fn resize(tab: BrowserTab, width: Int, height: Int) {
  tab.resize(width, height)
  wait(200ms)
}

test "a smaller window keeps the zoom, and the point at its middle" {
  set_time_limit(80m)
  tab = open_orchard(is_drawn: false)
  tab.press("s")
  resize(tab, 1280, 760)
  for turn in [-700, -700, -700, -700, -18] { tab.scroll_by(css("canvas"), 0, F64(turn)) }
  tab.press("m")
  tab.point_at(css("canvas"), 900, 300)
  tab.pointer_down()
  tab.point_at(css("canvas"), 280, 400)
  tab.pointer_up()
  (scale, middle) = view_of(tab, 1280, 760)
  expect 4.5 < scale < 5.5 and (middle - vec2(637, 80)).length() < 25

  resize(tab, 900, 700)
  (new_scale, new_middle) = view_of(tab, 900, 700)
  expect (new_scale - scale).abs() < 0.001 and (new_middle - middle).length() < 1
}

test "a view that hasn't been moved fits a new window as a fresh page does" {
  set_time_limit(80m)
  tab = open_orchard(is_drawn: false)
  resize(tab, 1280, 760)
  tab.reload()
  wait(200ms)
  resize(tab, 390, 800)
  refitted = view_of(tab, 390, 800)
  tab.reload()
  wait(200ms)
  expect view_of(tab, 390, 800) == refitted
}
