// The ring and the view go with a tip, on the page.
import shading { Vec2, vec2 }
import test_tabs { BrowserTab, becomes_true, css, wait }
import ./browsing {
  card, caught_up, count_along, drag_through, is_cyan, let_pass, open_orchard, replant, tap,
  view_of,
}
import ./picking { Tap, grains_in }
import ./rules/tip { Tip }
import ./wording
import ./world { World }

with test_tabs

fn middle_of(tab: BrowserTab) -> Vec2 { view_of(tab, 1024, 600).1 }

// Where a point of the world is in the window, in the measure that `tap` takes.
fn on_screen(tab: BrowserTab, at: Vec2) -> Vec2 {
  (scale, middle) = view_of(tab, 1024, 600)
  ((at - middle) * F32(scale) + vec2(512, 110)).map(shading.floor)
}

// Whether the ring passes on each side of a point on the screen, about `radius` pixels away.
fn is_ringed(tab: BrowserTab, at: Vec2, radius: Int) -> Bool {
  x = at.x.to_int_clamped(0, 1023)
  [x - radius, x + radius].all(edge => count_along(tab, edge - 7, edge + 7, F64(at.y), is_cyan) > 0)
}

// Zooms in on a paused second orchard, and picks a tip that will have sold its load in 40 ticks.
fn pick_a_seller(tab: BrowserTab) -> Int {
  tab.press("s")
  replant(tab)
  for _ in 0..4 { tab.scroll_by(css("canvas"), 0, -700) }
  tab.press("e")
  wait(100ms)

  (world, (scale, middle)) = (World.new(2), view_of(tab, 1024, 600))
  drawn = grains_in(world)
  var later = copy world
  for _ in 0..40 { later.step() }
  for k, grain in drawn.items() {
    (was, now) = (world.market.tips.items()[k], later.market.tips.items()[k])
    offset = ((grain.at - middle) * F32(scale)).map(shading.floor)
    if was.errand != :sell or now.purse.phosphorus > 0 or now.purse.sugar < 60 { continue }
    if offset.x.abs() > 500 or offset.y.abs() > 170 { continue }
    found = picking.nearest(Tap(middle + offset / F32(scale), scale), world, drawn).read()
    if found?.pick().subject != :tip(u32(k)) { continue }

    tap(tab, 512 + F64(offset.x), 110 + F64(offset.y))
    expect (middle_of(tab) - grain.at).length() < 0.1
    return k
  }

  panic("no seller is in view")
}

fn card_for(tip: Tip) -> List<Text> {
  [
    "A fungal tip",
    "Sugar {Int(tip.purse.sugar).with_noun("grain", "grains")}",
    "Phosphorus {Int(tip.purse.phosphorus).with_noun("grain", "grains")}",
    wording.doing(tip),
  ]
}

// Pauses the page, checks the tip's card, and returns about where the tip is drawn.
fn stop_and_find(tab: BrowserTab, number: Int, take first_day: World) -> Vec2 {
  tab.press("s")
  let_pass(tab, 600ms)
  tab.set_gpu_drawing(false)
  twin = caught_up(first_day, tab, 90)
  expect card(tab) == card_for(twin.market.tips.items()[number])
  grains_in(twin).items()[number].at
}

test "the ring and the view follow a tip to market, and after a drag the ring goes on alone" {
  set_time_limit(120m)
  tab = open_orchard(is_drawn: false)
  number = pick_a_seller(tab)
  start = middle_of(tab)
  expect card(tab)[1..]
    == ["Sugar 20 grains", "Phosphorus 4 grains", "It's carrying its load to market."]

  // Neither the wheel nor the keys' zoom is a pan.
  tab.scroll_by(css("canvas"), 0, -700)
  for _ in 0..4 { tab.press("+") }
  expect (view_of(tab, 1024, 600).0 - 24).abs() < 0.01
  tab.press("s")
  expect becomes_true(2s, () => card(tab)[2] == "Phosphorus 0 grains")
  at_market = stop_and_find(tab, number, World.new(2))
  expect (at_market - start).length() > 5 and (middle_of(tab) - at_market).length() < 2
  expect is_ringed(tab, vec2(512, 110), 22)

  for _ in 0..4 { tab.press("-") }
  wait(100ms)
  drag_through(tab, [(300, 0), (200, 0)])
  left_at = middle_of(tab)
  tab.press("s")
  wait(800ms)
  farther_on = stop_and_find(tab, number, World.new(2))
  expect middle_of(tab) == left_at and (farther_on - at_market).length() > 5
  expect is_ringed(tab, on_screen(tab, farther_on), 14)
}

test "while a tip is a spore, the ring and the view wait for it, and then go where it wakes" {
  set_time_limit(120m)
  tab = open_orchard(is_drawn: false)
  number = pick_a_seller(tab)
  start = middle_of(tab)
  tab.press("c")
  drag_through(tab, [(502, 110), (522, 110)])
  var twin = World.new(2)
  half_a_cut = vec2(F32(10 / view_of(tab, 1024, 600).0), 0)
  twin.cut(start - half_a_cut, start + half_a_cut)
  tab.set_frame_rate(30)
  tab.press("s")

  asleep = "It has become a spore, and is waiting for a root to wake it."
  expect becomes_true(200ms, () => card(tab)[3] == asleep)
  let_pass(tab, 0s)
  tab.set_gpu_drawing(false)
  expect card(tab)[3] == asleep and is_ringed(tab, vec2(512, 110), 14)
  waiting_at = middle_of(tab)
  expect (waiting_at - start).length() < 1
  expect becomes_true(2500ms, () => {
    is_awake = card(tab)[3] != asleep
    expect is_awake or middle_of(tab) == waiting_at
    is_awake
  })

  woken_at = stop_and_find(tab, number, twin)
  expect (woken_at - start).length() > 5 and is_ringed(tab, on_screen(tab, woken_at), 14)
  expect (middle_of(tab).y - woken_at.y).abs() < 2
}
