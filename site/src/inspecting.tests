// The Inspect tool and its cards, on the page.
import test_tabs { BoundingBox, BrowserTab, css, wait }
import ./bookkeeping { statement_of }
import ./books/account { Account }
import ./browsing {
  announced, card, drag_through, is_cyan, ledger_of, let_pass, open_orchard, replant, tap, twin_of,
}
import ./look/lens { knot }
import ./rules/cell { TreeId }
import ./rules/sale
import ./wording
import ./world { World }

with test_tabs

fn books_of(world: World, name: Str, tree: TreeId) -> List<Text> {
  books = statement_of(world, tree)
  (bought, sold) = (books.turnover.bought, books.turnover.sold)
  almonds = books.almonds_dropped.with_noun("almond", "almonds")
  [
    "{name}'s books",
    "Began with {books.began_with.with_commas()} grains",
    "Bought {bought.grains.with_commas()} grains for {bought.sugar.with_commas()} sugar",
    "Sold {sold.grains.with_commas()} grains for {sold.sugar.with_commas()} sugar",
    "Spilled on it {books.spilled.with_commas()} grains",
    "Dropped {almonds} with {books.dropped.with_commas()} grains",
    "Holds now {books.held.with_commas()} grains",
  ]
}

test "Inspect opens a tree's books and does no gardening, and a new orchard closes them" {
  set_time_limit(80m)
  tab = open_orchard(is_drawn: false)
  wait(1s)
  tab.click("Pause")
  tab.click("Inspect")
  tap(tab, 637, -90)
  wait(300ms)
  twin = twin_of(tab, 25)
  expect statement_of(twin, 2).turnover.bought.grains > 1000
  expect card(tab) == books_of(twin, "Sonora", 2)
  expect tab.count(css(".sign[aria-pressed=true]")) == 0

  sign = tab.bounding_box("Shade Sonora")
  drag_through(tab, [(300, 150), (300, 135)])
  wait(600ms)
  expect tab.bounding_box("Shade Sonora").y == sign.y - 15
  expect tab.texts(css(".ledger dd")) == ledger_of(twin)
  expect not tab.has_text(css(".total"), "from you")

  tab.click("Shade Marcona")
  expect tab.texts(css(".sign[aria-pressed=true] strong")) == ["Marcona"]
  tab.click("Fertilize")
  tap(tab, 300, 150)
  wait(300ms)
  expect tab.has_text(css(".total"), "15,000 from you")
  expect card(tab) == books_of(twin, "Sonora", 2)

  replant(tab)
  expect card(tab) == []
  tab.press("e")
  for tree, name in ["Carmel", "Marcona", "Sonora", "Mission"] {
    tap(tab, 137 + F64(tree) * 250, -150)
    held = sale.held_by(World.new(2).market, TreeId(tree)).with_commas()
    expect card(tab) == [
      "{name}'s books", "Began with {held} grains", "Bought 0 grains for 0 sugar",
      "Sold 0 grains for 0 sugar", "Spilled on it 0 grains", "Dropped 0 almonds with 0 grains",
      "Holds now {held} grains",
    ]

    // One tree's card may lie over the next tree.
    tab.press("escape")
  }
}

test "a card refreshes twice a second and is announced once, until one of four things closes it" {
  set_time_limit(80m)
  tab = open_orchard(is_drawn: false)
  tab.press("e")
  tap(tab, 137, -90)
  for _ in 0..3 {
    expect announced(tab) == ["Carmel's books. Its card is open, and Escape closes it."]
    before = card(tab)
    wait(400ms)
    expect card(tab) != before
  }

  tab.press("s")
  for way in ["Escape", "Close", "the sky", "a lost GPU"] {
    tap(tab, 137, -90)
    expect card(tab)[1] == "Began with 288,166 grains"
    match way {
      "Escape" => tab.press("escape")
      "Close" => tab.click("Close")
      "the sky" => tap(tab, 262, -90)
      else => tab.lose_gpu()
    }

    wait(500ms)
    expect card(tab) == [] and announced(tab) == []
  }

  wait(8s)
  expect card(tab) == []
  tap(tab, 137, -90)
  expect card(tab) == books_of(World.new(1), "Carmel", 0)
}

fn tap_root(tab: BrowserTab, world: World, root: Account) {
  tab.press("escape")
  at = knot(world.market.cells.items(), u32(root.place))
  tap(tab, F64(at.x), F64(at.y))
}

test "a root's card has its purse, its prices and a deal from before it was picked, if it had one" {
  set_time_limit(80m)
  tab = open_orchard(is_drawn: false)
  wait(500ms)
  tab.press("s")
  wait(600ms)
  twin = twin_of(tab, 10)
  tab.press("e")
  for has_dealt in [true, false] {
    account = twin.books.accounts.items()
        .last_where(one => one.tree == 1 and (one.last_deal is not none) == has_dealt)
      else panic("Marcona has roots of both kinds")

    tap_root(tab, twin, account)
    purse = twin.market.cells.items()[account.place].purse
    expect card(tab) == [
      "A root of Marcona",
      "Sugar {Int(purse.sugar).with_commas()} grains",
      "Phosphorus {Int(purse.phosphorus).with_noun("grain", "grains")}",
      "Bids {purse.bid()} sugar for a grain",
      "Asks {purse.ask()} sugar for a grain",
      account.last_deal.map(deal => wording.story(deal, twin.market.tick - 1)) else "No deal yet",
    ]
  }
}

// The card is whole, and covers no panel and none of the ring, which has to be in the picture.
fn expect_a_clear_card(tab: BrowserTab, width: F64, height: F64) {
  let_pass(tab, 0s)
  tab.set_gpu_drawing(false)
  place = tab.bounding_box(css(".inspection"))
  expect place.x >= 0 and place.x + place.width <= width
  expect place.y >= 0 and place.y + place.height <= height
  expect not tab.overflows_horizontally(css(".inspection"))
  expect tab.bounding_boxes(css(".inspection :is(dd, p)"))
    .all(line => line.y + line.height < place.y + place.height)
  expect not tab.bounding_boxes(css(".ledger, .toolbar, .caption, .sign"))
    .any(panel => panel.overlaps(place))

  // Each ring here is cut through the middle by the window's middle column.
  var edges = List<F64>()
  for y in 0..height.to_int_clamped(0, 800) {
    if is_cyan(tab.color_at(css("canvas"), width / 2, F64(y))) { edges.push(F64(y)) }
  }

  [top, .., bottom] = edges else panic("there's no ring")
  expect bottom - top > 25
  expect not place.overlaps(BoundingBox {
    x: width / 2 - (bottom - top) / 2,
    y: top,
    width: bottom - top,
    height: bottom - top,
  })
}

test "with only a keyboard, a gardener on a phone can pick a tree, a root and a tip" {
  set_time_limit(80m)
  tab = open_orchard(is_drawn: false)
  tab.press("s")
  tab.resize(390, 800)
  tab.press("e")
  wait(200ms)

  // The marker starts at the middle, which is among Marcona's roots, and moves 16 pixels a step.
  for (key, steps, title) in [
    ("i", 13, "Marcona's books"), ("k", 12, "A root of Marcona"), ("k", 9, "A fungal tip"),
  ] {
    for _ in 0..steps { tab.press(key) }
    tab.press("o")
    wait(300ms)
    expect card(tab).first() == title
    expect_a_clear_card(tab, 390, 800)
    tab.press("escape")
    expect card(tab) == []
  }

  // With Shift, the marker picks where it lands.
  tab.press("shift+k")
  wait(300ms)
  expect card(tab).first() == "A fungal tip"

  // The card stays open through other windows, and finds room in each.
  for (width, height) in [(667, 375), (360, 640), (390, 800)] {
    tab.resize(width, height)
    wait(300ms)
    expect card(tab).first() == "A fungal tip"
    expect_a_clear_card(tab, F64(width), F64(height))
  }

  // The soil ends 568 pixels down, and this is 592.
  for key in ["k", "k", "k", "o"] { tab.press(key) }
  wait(300ms)
  expect card(tab) == []
}
