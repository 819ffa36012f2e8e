// Counts what's really in the GPU's memory, for the figures that the page shows.
import gpu
import ./rules/almond { Almond }
import ./rules/cell { Cell, tree_count }
import ./rules/market { Market }
import ./rules/tip { Tip }

// The totals over one tree's trading roots.
pub data Stall { contacts: u32 = 0, bids: u32 = 0, asks: u32 = 0 }

// The first three are grains of phosphorus.
pub data Census {
  in_soil: u32 = 0,
  in_fungus: u32 = 0,
  in_trees: u32 = 0,
  threads: u32 = 0,
  tips_awake: u32 = 0,
  stalls: [Stall; tree_count] = [Stall {}; tree_count],
}

pub fn Census.phosphorus(self) -> Int { Int(@in_soil) + @in_fungus + @in_trees }

// These are averages over the tree's roots, each of which sets its own price.
pub fn Stall.bid(self) -> Int { Int(@bids / max(@contacts, 1)) }
pub fn Stall.ask(self) -> Int { Int(@asks / max(@contacts, 1)) }

// It's all counted in one loop, so that no grain can move in the middle of the count.
pub fn take_of(market: Market) -> gpu.Value<Census> {
  longest =
    max(max(market.cells.size, market.tips.size), max(market.almonds.size, market.pellets.size))
  gpu.reduce(
    longest,
    Census {},
    (a, b) => a.plus(b),
    k => {
      var census = Census {}
      if market.cells.items().get(k) is some(here) { census.count_cell(here) }
      if market.tips.items().get(k) is some(tip) { census.count_tip(tip) }
      if market.almonds.items().get(k) is some(fruit) { census.count_almond(fruit) }
      if market.pellets.items().get(k) is some(pellet) { census.in_soil +%= pellet.phosphorus }
      census
    },
  )
}

fn Census.count_cell(edit self, here: Cell) {
  if here.thread.is_alive() { @threads +%= 1 }
  if here.tree is some(tree) {
    @in_trees +%= here.purse.phosphorus
    @stalls[Int(tree)] = Stall { contacts: 1, bids: here.purse.bid(), asks: here.purse.ask() }
  } else {
    @in_soil +%= here.purse.phosphorus
  }
}

fn Census.count_tip(edit self, tip: Tip) {
  @in_fungus +%= tip.purse.phosphorus
  if tip.errand != :spore { @tips_awake +%= 1 }
}

fn Census.count_almond(edit self, fruit: Almond) {
  if fruit.has_fallen {
    @in_soil +%= fruit.lump.phosphorus
  } else {
    @in_trees +%= fruit.lump.phosphorus
  }
}

fn Census.plus(self, other: Census) -> Census {
  var stalls = @stalls
  for tree in 0..tree_count {
    (a, b) = (@stalls[tree], other.stalls[tree])
    stalls[tree] = Stall {
      contacts: a.contacts +% b.contacts,
      bids: a.bids +% b.bids,
      asks: a.asks +% b.asks,
    }
  }

  Census {
    in_soil: @in_soil +% other.in_soil,
    in_fungus: @in_fungus +% other.in_fungus,
    in_trees: @in_trees +% other.in_trees,
    threads: @threads +% other.threads,
    tips_awake: @tips_awake +% other.tips_awake,
    stalls,
  }
}
