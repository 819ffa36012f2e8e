// One cell of soil, and the news that it posts.
import ./dice { Dice }
import ./hearsay
import ./lattice { Way }
import ./thread { Thread }
import ./trade { Purse }

pub const tree_count = 4
pub type TreeId = u8 where it < tree_count

pub fn trunk_column(tree: TreeId) -> u32 { 137 + u32(tree) * 250 }

// Word of a deal. `strength` says how good it sounds from here, and is 0 if there's no word. `from`
// is the neighbor that passed it on, or none if the deal is in this very cell.
pub data News { strength: u16 = 0, from: Way? = none }

// If a tree has a root here, the purse is that root's. Otherwise it holds the soil's phosphorus.
// There are three kinds of news: `demand` is of a good price for phosphorus, `supply` is of where
// to get it cheaply, and `frontier` is of a thread that's growing into new ground. `crowd` is how
// many tips were here in the last tick, and `trench` is how deep the spade has left it. A root
// `is_on_sale` while its tree is selling off the crop through it.
pub data Cell {
  purse: Purse = Purse {},
  tree: TreeId? = none,
  crowd: u8 = 0,
  trench: u8 = 0,
  is_on_sale: Bool = false,
  thread: Thread = Thread {},
  demand: News = News {},
  supply: News = News {},
  frontier: News = News {},
}

pub fn Cell.is_root(self) -> Bool { @tree is not none }

// A root that asks no more than this is short of sugar, and advertises its phosphorus.
const bargain_price = 2

// Word of a sale has to carry to the next tree, and be heard over the pockets there. So a root
// that's on sale sounds as rich as the crop behind it, and any other find is told more quietly.
const sale_boast = 500
const hush = 12_000

// The strength of the news that starts here, for sellers.
pub fn Cell.posted_demand(self) -> u16 {
  claim result == hearsay.own_demand(self)

  // Nobody is called to a buyer that couldn't pay for a grain.
  claim if result > 0 { @tree is not none and @purse.sugar > @purse.phosphorus }

  if @is_root() { loudness(@purse.bid()) } else { 0 }
}

// The same for fetchers. A find sounds poorer the more tips there are to share it.
pub fn Cell.posted_supply(self) -> u16 {
  claim result == hearsay.own_supply(self)

  // Nobody is called to an empty cell.
  claim if result > 0 { @purse.phosphorus > 0 }

  if @is_root() and @purse.ask() > bargain_price { return 0 }
  (grains, sharers) = (u32(@purse.phosphorus), 4 + u32(@crowd))
  if @is_on_sale { return loudness(grains * sale_boast / sharers) }
  max(loudness((grains + 8) / 3 / sharers), hush) - hush
}

// The same for scouts. An end that's still being fed calls them, and calls louder the farther it is
// from the market, so that they push outward.
pub fn Cell.posted_frontier(self) -> u16 {
  is_growing = @thread.is_loose_end and @thread.vigor >= 400
  if not is_growing or @crowd > 30 or @purse.phosphorus > 0 { return 0 }
  remoteness = 60_000 - u32(@demand.strength).clamp(30_000, 60_000)
  u16(20_000 + remoteness * 3 / 2)
}

// Even a poor deal is heard far away, and a better one is heard farther.
fn loudness(amount: u32) -> u16 {
  if amount == 0 { return 0 }
  capped = min(amount, 1000)
  u16(25_000 + 40_000 * capped / (capped + 12))
}

// Past the top or the bottom of the soil, there's only a bare cell.
pub inline fn at(cells: [Cell], place: u32) -> Cell { cells.get(Int(place)) else Cell {} }

// The numbers of the cells that have a root in them.
pub fn roots_of(cells: [Cell]) -> List<u32> {
  var roots = List<u32>()
  for place, here in cells {
    if here.is_root() { roots.push(u32.wrap(place)) }
  }

  roots
}

// One of the listed cells, at random.
pub inline fn any_root(roots: [u32], edit dice: Dice) -> u32 {
  roots.get(Int(dice.below(max(u32.wrap(roots.size), 1)))) else 0
}

// All of the phosphorus in the soil and the roots.
pub spec fn buried(cells: [Cell]) -> Int { cells.sum(here => Int(here.purse.phosphorus)) }

// All of the sugar in the roots.
pub spec fn sugar(cells: [Cell]) -> Int { cells.sum(here => Int(here.purse.sugar)) }
