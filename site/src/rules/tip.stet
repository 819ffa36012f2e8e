// A fungal tip, and what it does when it has a cell's attention: grow, dig, trade or wake.
import ./cell { Cell }
import ./dealing
import ./dice { Dice }
import ./growing
import ./lattice { Heading, Stride, Way }
import ./thread { Thread, vigor_per_grain }
import ./trade { Purse, welfare }

pub const full_load = 4
pub const growth_cost = 3

// A root with this much unsold sugar leaks enough of it to wake a spore.
pub const brimming = 1000
pub const first_meal = 40

// A tip keeps this much sugar, which is enough to buy a full load at a sale. It spends that on an
// old thread only if the thread is starving.
const savings = 24
const starving = 500

// A tip sells to a root whose price sounds nearly as good as the best that it has heard of.
const tolerance = 9000

// News of a hungry root is this loud some fifty cells away.
const near_a_buyer = 55_000

// A scout opens new ground, a fetcher goes for phosphorus, and a seller takes it to market. A tip
// that gives up, or whose thread has died, becomes a spore. So does one that retires, once it has
// fed its sugar to the threads.
pub type Errand = scout | fetch | sell | retire | spore

// `came` is the way that it went in the last tick, and `reaching` is growth that it's about to try.
// It ignores the news for another `roaming` ticks.
pub data Tip {
  at: u32,
  purse: Purse = Purse {},
  errand: Errand = :spore,
  heading: Heading = 0,
  roaming: u8 = 0,
  came: Way? = none,
  reaching: Stride? = none,
}

// The cell whose attention it wants.
pub fn Tip.target(self) -> u32 {
  if @reaching is some(stride) { lattice.neighbor(@at, stride.way) } else { @at }
}

// Sugar and the growth that it has paid for, in one measure.
pub spec fn tip_energy(tip: Tip) -> Int { Int(tip.purse.sugar) * vigor_per_grain }

pub spec fn cell_energy(here: Cell) -> Int {
  Int(here.purse.sugar) * vigor_per_grain + here.thread.vigor
}

// `crowd` is how many tips wanted this cell. Returns true if the tip is too busy to move on.
pub fn meet(edit tip: Tip, edit here: Cell, crowd: u32, edit dice: Dice) -> ignorable Bool {
  claim tip.purse.phosphorus + here.purse.phosphorus
    == old (tip.purse.phosphorus + here.purse.phosphorus)
  claim tip_energy(tip) + cell_energy(here) == tip_energy(old tip) + cell_energy(old here)
  claim here.tree == old here.tree

  // Each new connection is paid for in full.
  claim if here.thread.stem != old here.thread.stem or here.thread.graft != old here.thread.graft {
    here.thread.vigor == old here.thread.vigor + growth_cost * vigor_per_grain
  }

  claim growing.nothing_is_new(here, old here)
    or (result and growing.paid_for(tip, old tip, here, old here))

  // Neither a root nor a tip is ever the worse for their dealings with each other.
  claim if here.is_root() and old tip.errand != :spore {
    on_growth = (here.thread.vigor - old here.thread.vigor) / vigor_per_grain
    welfare(here.purse) >= welfare(old here.purse)
      and trade.worth(tip.purse.sugar + on_growth, tip.purse.phosphorus) >= welfare(old tip.purse)
  }

  // Whichever of them sells, it's at a rate between the ask and the bid.
  claim dealing.is_fair_meeting(tip, old tip, here, old here)
  claim if tip.purse.phosphorus != old tip.purse.phosphorus { result }

  tip.came = none
  if tip.errand == :spore { return stir(edit tip, edit here, edit dice) }
  if tip.reaching.take() is some(stride) { return grow(edit tip, edit here, stride) }
  if not here.thread.is_alive() { return false }

  has_dealt = if here.is_root() { bargain(edit tip, edit here) } else { dig(edit tip, edit here) }
  pay_toll(edit tip, edit here.thread, crowd, edit dice)
  has_dealt
}

// A spore first spills the phosphorus that it was carrying. After that, a root may wake it.
fn stir(edit tip: Tip, edit here: Cell, edit dice: Dice) -> Bool {
  if tip.purse.phosphorus > 0 {
    return trade.hand_over(edit tip.purse, edit here.purse, tip.purse.phosphorus)
  }

  is_inviting = here.is_root() and here.purse.sugar >= brimming and here.trench == 0
  if not is_inviting or tip.purse.sugar > 0 { return false }
  tip.heading = u8.wrap(dice.roll())
  if not here.thread.is_alive() { here.thread = Thread { heading: tip.heading } }
  here.purse.sugar -= first_meal
  (tip.purse.sugar, tip.errand) = (first_meal, :scout)
  here.thread.feed(edit tip.purse.sugar, growth_cost)
  true
}

// Lays a new thread in a bare cell, or grafts onto the one that's there.
fn grow(edit tip: Tip, edit here: Cell, stride: Stride) -> Bool {
  is_full =
    here.thread.is_alive() and (here.thread.graft is not none or not here.thread.can_thicken())
  if tip.purse.sugar < growth_cost or is_full or here.trench > 0 { return false }

  back = lattice.opposite(stride.way)
  if not here.thread.is_alive() {
    here.thread = Thread { stem: back, heading: tip.heading, spot: stride.spot }
  } else if here.thread.stem != back {
    here.thread.graft = back
  }

  here.thread.feed(edit tip.purse.sugar, growth_cost)
  (tip.at, tip.came) = (lattice.neighbor(tip.at, stride.way), stride.way)
  true
}

// Far from the market, a scout leaves what it finds to the fetchers. If it filled up and went home,
// nothing would grow beyond the first pockets.
fn dig(edit tip: Tip, edit here: Cell) -> Bool {
  is_passing_by = tip.errand == :scout and here.demand.strength < near_a_buyer
  if is_passing_by or tip.errand == :retire { return false }
  room = full_load - min(tip.purse.phosphorus, full_load)
  trade.hand_over(edit here.purse, edit tip.purse, room)
}

fn bargain(edit tip: Tip, edit root: Cell) -> Bool {
  if tip.errand == :sell {
    is_generous = u32(root.posted_demand()) + tolerance >= root.demand.strength
    return is_generous and trade.sell_up_to(full_load, edit tip.purse, edit root.purse)
  }

  room = full_load - min(tip.purse.phosphorus, full_load)
  root.posted_supply() > 0 and trade.sell_up_to(room, edit root.purse, edit tip.purse)
}

// Tips feed the threads that they use. Only one in a crowd is heard, so it pays for them all.
// Scouts save their sugar for new ground, and a tip that's retiring gives half of what's left.
fn pay_toll(edit tip: Tip, edit thread: Thread, crowd: u32, edit dice: Dice) {
  if tip.errand == :retire {
    return thread.feed(edit tip.purse.sugar, tip.purse.sugar / 2)
  }

  spare = if tip.errand == :scout { 0 } else { tip.purse.sugar - min(tip.purse.sugar, savings) }
  share = u16((u32(spare) * min(crowd, 128) + dice.below(256)) / 256)
  thread.feed(edit tip.purse.sugar, if thread.vigor < starving { max(share, 1) } else { share })
}
