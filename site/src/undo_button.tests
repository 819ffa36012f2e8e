// The Undo button and its key, on the page.
import shading { vec2 }
import test_tabs { BrowserTab, css, wait }
import ./browsing {
  announced, card, count_along, drag_through, is_clay, ledger_of, let_pass, open_orchard, replant,
  tap,
}
import ./world { World }

with test_tabs

const handful_note = "15,000 grains are back in the sack."

// The first orchard, paused before its first tick. A lost GPU starts it again.
pub fn open_paused() -> BrowserTab {
  tab = open_orchard(is_drawn: false)
  tab.press("s")
  tab.lose_gpu()
  wait(8s)
  tab.click("OK")
  tab
}

// The ledger is brought up to date twice a second.
pub fn expect_from_me(tab: BrowserTab, grains: Int) {
  wait(700ms)
  mine = if grains > 0 { ", {grains.with_commas()} from you" } else { "" }
  expect tab.texts(css(".total"))
    == ["{(3_188_585 + grains).with_commas()} grains of phosphorus{mine}"]
}

// Pellets hang nine cells above their beds until time passes.
fn pellet_pixels(tab: BrowserTab) -> Int {
  let_pass(tab, 0s)
  tab.set_gpu_drawing(false)
  [138.0, 141.0, 144.0].sum(y => count_along(tab, 290, 310, y, color => color.b > 230))
}

test "Undo takes a handful out of the picture and the ledger, says so, and is then disabled" {
  set_time_limit(80m)
  tab = open_paused()
  expect tab.is_disabled("Undo") and pellet_pixels(tab) == 0
  tap(tab, 300, 150)
  expect_from_me(tab, 15_000)
  expect pellet_pixels(tab) > 0 and announced(tab) == []

  tab.click("Undo")
  expect_from_me(tab, 0)
  expect pellet_pixels(tab) == 0 and tab.is_disabled("Undo")
  expect tab.is_visible(handful_note) and announced(tab).any(text => text.contains(handful_note))

  // The keys still work, though the button that had the focus is disabled.
  tab.press("c")
  expect tab.texts(css(".toolbar [aria-pressed=true]")) == ["Cut", "Pause"]
}

test "Z takes back only the last of two handfuls, however soon it follows or is followed" {
  set_time_limit(80m)
  tab = open_paused()
  for _ in 0..2 { tap(tab, 300, 150) }
  for _ in 0..2 {
    tab.press("z")
    expect_from_me(tab, 15_000)
    expect tab.count(css(".toast")) == 1
  }

  // No frame comes between these steps of the marker, and only the middle one is undone.
  for key in ["shift+k", "shift+k", "z", "z", "shift+k"] { tab.press(key) }
  expect_from_me(tab, 45_000)
  tab.press("z")
  expect_from_me(tab, 30_000)
}

test "nothing is undone from press to lift, and then the whole drag is, melted or not" {
  set_time_limit(80m)
  tab = open_paused()
  tap(tab, 700, 40)
  tab.point_at(css("canvas"), 200, 190 + 150)
  tab.pointer_down()
  for x in [200, 400, 600, 800] {
    tab.point_at(css("canvas"), F64(x), 190 + 150)
    tab.press("z")
    wait(1100ms)
    expect tab.is_disabled("Undo") and announced(tab) == []
  }

  // That's 33 frames of six pellets, and the handful at the end.
  tab.pointer_up()
  expect_from_me(tab, 15_000 + 208 * 1500)
  tab.click("Undo")
  expect_from_me(tab, 15_000)
  expect tab.is_visible("312,000 grains are back in the sack.")

  var twin = World.new(1)
  twin.sprinkle(vec2(700, 40), vec2(700, 40), 10)
  expect tab.texts(css(".ledger dd")) == ledger_of(twin)
}

test "a pause uses none of the 30 seconds, and the GPU takes back what has melted" {
  set_time_limit(80m)
  tab = open_paused()
  tap(tab, 20, 265)
  tab.press("s")
  wait(1500ms)
  tab.press("s")
  wait(1m)
  tab.click("Undo")
  expect_from_me(tab, 0)
  expect tab.is_visible(handful_note)

  // Where tips are digging, and before the pellets are gone, it takes just what the CPU does.
  var twin = browsing.twin_of(tab, 40)
  tap(tab, 387, 110)
  twin.sprinkle(vec2(387, 110), vec2(387, 110), 10)
  twin.end_pour()
  tab.press("s")
  wait(700ms)
  tab.press("s")
  wait(700ms)
  twin = browsing.caught_up(twin, tab, 30)
  grains = twin.undo() else panic("it's been under a second")
  expect 0 < grains < 15_000

  tab.press("z")
  expect_from_me(tab, 15_000 - grains)
  expect tab.is_visible("{grains.with_commas()} grains are back in the sack.")
  expect tab.texts(css(".ledger dd")) == ledger_of(twin)
}

fn expect_a_clear_note(tab: BrowserTab) {
  note = tab.bounding_box(css(".toast"))
  expect not tab.bounding_boxes(css(".inspection, .ledger, .toolbar"))
    .any(box => box.overlaps(note))
}

test "Undo passes over a tap on the bedrock, and leaves the shade, a trench and a card" {
  set_time_limit(80m)
  tab = open_paused()
  tap(tab, 300, 150)
  tab.click("Shade Marcona")
  tab.click("Cut")
  drag_through(tab, [(70, 270), (150, 270)])
  tab.click("Fertilize")
  tap(tab, 500, 310)
  tab.click("Inspect")
  tap(tab, 637, -90)
  books = card(tab)
  expect books.first() == "Sonora's books"

  tab.click("Undo")
  expect_from_me(tab, 0)
  let_pass(tab, 0s)
  tab.set_gpu_drawing(false)
  expect tab.texts(css(".sign[aria-pressed=true] strong")) == ["Marcona"]
  expect count_along(tab, 90, 110, 270, is_clay) > 3
  expect card(tab) == books
  expect_a_clear_note(tab)
  tab.resize(390, 800)
  wait(300ms)
  expect_a_clear_note(tab)
}

test "there's nothing to undo after a lost GPU or in a new orchard" {
  set_time_limit(80m)
  tab = open_paused()
  for is_replanted in [false, true] {
    tap(tab, 300, 150)
    expect not tab.is_disabled("Undo")
    if is_replanted {
      replant(tab)
    } else {
      tab.press("z")
      tab.lose_gpu()
      wait(8s)
    }

    expect tab.is_disabled("Undo")
    tab.press("z")
    wait(700ms)
    expect not announced(tab).any(text => text.contains("sack"))
    expect tab.texts(css(".ledger dd")) == ledger_of(World.new(if is_replanted { 2 } else { 1 }))
  }
}

test "About lists Undo's key" {
  set_time_limit(80m)
  tab = open_orchard(is_drawn: false)
  tab.click("About")
  tab.click("Keys")
  expect tab.texts(css(".about :is(dt, dd)")).join(", ").contains("Undo, Z")
}
