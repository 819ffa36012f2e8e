// The Inspect tool and its cards, on the page.
import test_tabs { BrowserTab, css, wait }
import ./bookkeeping { statement_of }
import ./browsing { announced, drag_through, ledger_of, open_orchard, replant, twin_of }
import ./rules/cell { TreeId }
import ./rules/sale
import ./world { World }

with test_tabs

fn tap(tab: BrowserTab, x: F64, y: F64) {
  drag_through(tab, [(x, y)])
  wait(300ms)
}

// The card's title and then its lines, or nothing if it's closed.
fn card(tab: BrowserTab) -> List<Text> { tab.texts(css(".inspection :is(h2, dl > div, p)")) }

fn books_of(world: World, name: Str, tree: TreeId) -> List<Text> {
  books = statement_of(world, tree)
  (bought, sold) = (books.turnover.bought, books.turnover.sold)
  almonds = books.almonds_dropped.with_noun("almond", "almonds")
  [
    "{name}'s books",
    "Began with {books.began_with.with_commas()} grains",
    "Bought {bought.grains.with_commas()} grains for {bought.sugar.with_commas()} sugar",
    "Sold {sold.grains.with_commas()} grains for {sold.sugar.with_commas()} sugar",
    "Spilled on it {books.spilled.with_commas()} grains",
    "Dropped {almonds} with {books.dropped.with_commas()} grains",
    "Holds now {books.held.with_commas()} grains",
  ]
}

test "Inspect opens a tree's books and does no gardening, and a new orchard closes them" {
  set_time_limit(80m)
  tab = open_orchard(is_drawn: false)
  wait(1s)
  tab.click("Pause")
  tab.click("Inspect")
  tap(tab, 637, -90)
  wait(300ms)
  twin = twin_of(tab, 25)
  expect statement_of(twin, 2).turnover.bought.grains > 1000
  expect card(tab) == books_of(twin, "Sonora", 2)
  expect tab.count(css(".sign[aria-pressed=true]")) == 0

  sign = tab.bounding_box("Shade Sonora")
  drag_through(tab, [(300, 150), (300, 135)])
  wait(600ms)
  expect tab.bounding_box("Shade Sonora").y == sign.y - 15
  expect tab.texts(css(".ledger dd")) == ledger_of(twin)
  expect not tab.has_text(css(".total"), "from you")

  tab.click("Shade Marcona")
  expect tab.texts(css(".sign[aria-pressed=true] strong")) == ["Marcona"]
  tab.click("Fertilize")
  tap(tab, 300, 150)
  wait(300ms)
  expect tab.has_text(css(".total"), "15,000 from you")
  expect card(tab) == books_of(twin, "Sonora", 2)

  replant(tab)
  expect card(tab) == []
  tab.press("e")
  for tree, name in ["Carmel", "Marcona", "Sonora", "Mission"] {
    tap(tab, 137 + F64(tree) * 250, -150)
    held = sale.held_by(World.new(2).market, TreeId(tree)).with_commas()
    expect card(tab) == [
      "{name}'s books", "Began with {held} grains", "Bought 0 grains for 0 sugar",
      "Sold 0 grains for 0 sugar", "Spilled on it 0 grains", "Dropped 0 almonds with 0 grains",
      "Holds now {held} grains",
    ]

    // One tree's card may lie over the next tree.
    tab.press("escape")
  }
}

test "a card refreshes twice a second and is announced once, until one of four things closes it" {
  set_time_limit(80m)
  tab = open_orchard(is_drawn: false)
  tab.press("e")
  tap(tab, 137, -90)
  for _ in 0..3 {
    expect announced(tab) == ["Carmel's books. Its card is open, and Escape closes it."]
    before = card(tab)
    wait(400ms)
    expect card(tab) != before
  }

  tab.press("s")
  for way in ["Escape", "Close", "the sky", "a lost GPU"] {
    tap(tab, 137, -90)
    expect card(tab)[1] == "Began with 288,166 grains"
    match way {
      "Escape" => tab.press("escape")
      "Close" => tab.click("Close")
      "the sky" => tap(tab, 262, -90)
      else => tab.lose_gpu()
    }

    wait(500ms)
    expect card(tab) == [] and announced(tab) == []
  }

  wait(8s)
  expect card(tab) == []
  tap(tab, 137, -90)
  expect card(tab) == books_of(World.new(1), "Carmel", 0)
}
