// A fungal tip, and what it does when it has a cell's attention: grow, dig, trade or wake.
import ./cell { Cell }
import ./dice { Dice }
import ./lattice { Heading, Stride, Way }
import ./thread { Thread, vigor_per_grain }
import ./trade { Purse }

pub const full_load = 4
pub const growth_cost = 3

// A root with this much unsold sugar leaks enough of it to wake a spore.
pub const brimming = 300
const first_meal = 24

// A tip sells to a root whose price sounds nearly as good as the best that it has heard of.
const tolerance = 1500

// A scout opens new ground, a fetcher goes for phosphorus, and a seller takes it to market. A tip
// whose thread has died becomes a spore.
pub type Errand = scout | fetch | sell | spore

// `came` is the way that it went in the last tick, and `reaching` is growth that it's about to try.
pub data Tip {
  at: u32,
  purse: Purse = Purse {},
  errand: Errand = :spore,
  heading: Heading = 0,
  came: Way? = none,
  reaching: Stride? = none,
}

// The cell whose attention it wants.
pub fn Tip.target(self) -> u32 {
  if @reaching is some(stride) { lattice.neighbor(@at, stride.way) } else { @at }
}

// Sugar and the growth that it has paid for, in one measure.
pub spec fn tip_energy(tip: Tip) -> Int { Int(tip.purse.sugar) * vigor_per_grain }

pub spec fn cell_energy(here: Cell) -> Int {
  Int(here.purse.sugar) * vigor_per_grain + here.thread.vigor
}

// `crowd` is how many tips wanted this cell. Returns true if the tip is too busy to move on.
pub fn meet(edit tip: Tip, edit here: Cell, crowd: u32, edit dice: Dice) -> ignorable Bool {
  claim tip.purse.phosphorus + here.purse.phosphorus
    == old (tip.purse.phosphorus + here.purse.phosphorus)
  claim tip_energy(tip) + cell_energy(here) == tip_energy(old tip) + cell_energy(old here)
  claim here.tree == old here.tree

  // Between a root and a tip that's awake, phosphorus changes hands only by a trade.
  claim if here.is_root() and old tip.errand != :spore and here.purse != old here.purse {
    is_sale(old tip.purse, old here.purse, tip.purse, here.purse)
      or is_sale(old here.purse, old tip.purse, here.purse, tip.purse)
  }

  tip.came = none
  if tip.errand == :spore { return stir(edit tip, edit here, edit dice) }
  if tip.reaching.take() is some(stride) { return grow(edit tip, edit here, stride) }
  if not here.thread.is_alive() { return false }

  has_dealt = if here.is_root() { bargain(edit tip, edit here) } else { dig(edit tip, edit here) }
  if not has_dealt { pay_toll(edit tip, edit here.thread, crowd, edit dice) }
  has_dealt
}

spec fn is_sale(seller: Purse, buyer: Purse, seller_after: Purse, buyer_after: Purse) -> Bool {
  rate = Int(seller_after.sugar) - seller.sugar
  seller.ask() <= rate <= buyer.bid()
    and buyer_after.sugar == buyer.sugar - rate
    and seller_after.phosphorus == seller.phosphorus - 1
    and buyer_after.phosphorus == buyer.phosphorus + 1
}

// A spore first spills the phosphorus that it was carrying. After that, a root may wake it.
fn stir(edit tip: Tip, edit here: Cell, edit dice: Dice) -> Bool {
  if tip.purse.phosphorus > 0 {
    trade.hand_over(edit tip.purse, edit here.purse)
    return true
  }

  if not here.is_root() or here.purse.sugar < brimming or tip.purse.sugar > 0 { return false }
  tip.heading = u8.wrap(dice.roll())
  if not here.thread.is_alive() { here.thread = Thread { heading: tip.heading } }
  here.purse.sugar -= first_meal
  (tip.purse.sugar, tip.errand) = (first_meal, :scout)
  here.thread.feed(edit tip.purse.sugar, growth_cost)
  true
}

// Lays a new thread in a bare cell, or grafts onto the one that's there.
fn grow(edit tip: Tip, edit here: Cell, stride: Stride) -> Bool {
  if tip.purse.sugar < growth_cost or here.thread.is_alive() and here.thread.graft is not none {
    return false
  }

  back = lattice.opposite(stride.way)
  if not here.thread.is_alive() {
    here.thread = Thread { stem: back, heading: tip.heading, spot: stride.spot }
  } else if here.thread.stem != back {
    here.thread.graft = back
  }

  here.thread.feed(edit tip.purse.sugar, growth_cost)
  (tip.at, tip.came) = (lattice.neighbor(tip.at, stride.way), stride.way)
  true
}

fn dig(edit tip: Tip, edit here: Cell) -> Bool {
  if tip.purse.phosphorus >= full_load or here.purse.phosphorus == 0 { return false }
  trade.hand_over(edit here.purse, edit tip.purse)
  true
}

fn bargain(edit tip: Tip, edit root: Cell) -> Bool {
  if tip.errand == :sell {
    is_generous = u32(root.posted_demand()) + tolerance >= root.demand.strength
    return is_generous and trade.sell(edit tip.purse, edit root.purse)
  }

  is_on_offer = root.posted_supply() > 0
  is_on_offer and tip.purse.phosphorus < full_load and trade.sell(edit root.purse, edit tip.purse)
}

// Tips feed the threads that they use. Only one in a crowd is heard, so it pays for them all.
fn pay_toll(edit tip: Tip, edit thread: Thread, crowd: u32, edit dice: Dice) {
  toll = (u32(tip.purse.sugar) * min(crowd, 128) + dice.below(256)) / 256
  thread.feed(edit tip.purse.sugar, u16(toll))
}
