// One root's record of what has passed between it and the tips.
import ../rules/cell { Cell, TreeId }
import ../rules/round { Round }
import ../rules/trade { Purse, is_agreed, most_grains }

// Grains of phosphorus that went one way, and the sugar that was paid for them. A tree's sugar
// outgrows 32 bits in a few hours on Hurry, so these are Ints even on the GPU.
pub data Flow { grains: Int = 0, sugar: Int = 0 }

// A loop on the GPU has to be free of panics for anything to be proved of it, so the books add with
// +%. It's proved that no account wraps (books.most_ticks).
pub fn Flow.plus(self, other: Flow) -> Flow {
  Flow { grains: @grains +% other.grains, sugar: @sugar +% other.sugar }
}

// The sugar for each grain, in tenths, with halves rounded up.
pub fn Flow.rate(self) -> Int {
  require @grains > 0, @sugar >= 0
  claim 2 * result * @grains - @grains <= 20 * @sugar < 2 * result * @grains + @grains

  (20 * @sugar + @grains) / (2 * @grains)
}

// A root's or a tree's deals, added up.
pub data Turnover { bought: Flow = Flow {}, sold: Flow = Flow {} }

pub fn Turnover.plus(self, other: Turnover) -> Turnover {
  Turnover { bought: @bought.plus(other.bought), sold: @sold.plus(other.sold) }
}

pub type Party = tip | root

// All that one tip and one root traded in one tick. `ask` is the seller's opening ask, and `bid` is
// the buyer's opening bid.
pub data Deal { seller: Party, flow: Flow, ask: u32, bid: u32, tick: u32 }

// Whether it's what took a root's purse from `was` to `now`, at a rate between its ask and its bid.
spec fn Deal.is_true_to(self, now: Purse, was: Purse) -> Bool {
  sign = if @seller == :tip { 1 } else { -1 }
  now.phosphorus == was.phosphorus + sign * @flow.grains
    and now.sugar == was.sugar - sign * @flow.sugar
    and 0 < @flow.grains <= @flow.grains * @ask <= @flow.sugar <= @flow.grains * @bid
}

// Whether it's all that has been added to a root's sums, and is on the right side of them.
spec fn Deal.was_added(self, sums: Turnover, were: Turnover) -> Bool {
  (side, was) = if @seller == :tip { (sums.bought, were.bought) } else { (sums.sold, were.sold) }
  (side.grains, side.sugar) == (was.grains + @flow.grains, was.sugar + @flow.sugar)
    and if @seller == :tip { sums.sold == were.sold } else { sums.bought == were.bought }
}

// A spell is four seconds. Recent deals are those of this spell and the two before it.
const ticks_per_spell = 120

// `place` is the root's cell, and `spilled` is how many grains it has had for nothing. The latest
// of its `spells` is first.
pub data Account {
  place: Size,
  tree: TreeId,
  turnover: Turnover = Turnover {},
  spells: [Turnover; 3] = [Turnover {}; 3],
  spilled: Int = 0,
  last_deal: Deal? = none,
}

pub spec fn Account.intake(self) -> Int {
  @turnover.bought.grains + @spilled - @turnover.sold.grains
}

// Whether each of its sums is one that so many ticks could have made.
pub spec fn Account.fits(self, ticks: Int) -> Bool {
  (bought, sold, most) = (@turnover.bought, @turnover.sold, ticks * most_grains)
  0 <= bought.grains <= most
    and 0 <= bought.sugar <= most
    and 0 <= sold.grains <= most
    and 0 <= sold.sugar <= most
    and 0 <= @spilled <= most
}

// Whether it has gone up or down by just the grains that its root has, in this round.
pub spec fn Account.has_entered(self, round: Round, was: Account) -> Bool {
  (@place, @tree) == (was.place, was.tree)
    and if round.cells.get(@place) is some(root) and root.is_root() and was.fits(round.tick) {
      gained = round.cell_after_meeting(@place).purse.phosphorus - root.purse.phosphorus
      @intake() == was.intake() + gained and @fits(round.tick + 1)
    }
}

pub fn Account.recent(self) -> Turnover { @spells[0].plus(@spells[1]).plus(@spells[2]) }

// Works out the root's meeting again, since the sun and the toll hide the pay by the end of a tick.
pub inline fn Account.enter(edit self, round: Round) {
  spec before = round.cells.get(old @place) else Cell {}
  spec after = round.cell_after_meeting(old @place)
  spec is_by_a_spore =
    round.tips.get(round.winner(old @place)) is some(one) and one.errand == :spore
  spec is_no_deal = is_by_a_spore or after.purse == before.purse
  claim never panics
  claim @has_entered(round, old self)

  // A spill or a waking is no deal, and nothing else is a spill.
  claim if is_no_deal { (@turnover, @last_deal) == old (@turnover, @last_deal) }
  claim is_by_a_spore or @spilled == old @spilled

  // Any other change that a tip makes to a root's purse is one deal.
  claim if before.is_root() and not is_no_deal {
    @last_deal is some(deal)
      and deal.tick == round.tick
      and deal.is_true_to(after.purse, before.purse)
      and (deal.was_added(@turnover, old @turnover) or not (old self).fits(round.tick))
  }

  if round.tick % ticks_per_spell == 0 { @spells = [Turnover {}, @spells[0], @spells[1]] }

  visitor = round.tips.get(round.winner(@place)) else return
  was = round.cells.get(@place)?.purse else return
  now = round.cell_after_meeting(@place).purse
  if now.phosphorus == was.phosphorus { return }

  if visitor.errand == :spore {
    @spilled +%= Int(now.phosphorus) - was.phosphorus
  } else {
    @enter_deal(deal_between(visitor.purse, was, now, round.tick))
  }
}

// The deal that took a root's purse from `was` to `now`, with a tip that came with `visitor`.
fn deal_between(visitor: Purse, was: Purse, now: Purse, tick: u32) -> Deal {
  spec gained = now.phosphorus - was.phosphorus
  spec spent = was.sugar - now.sugar
  claim if gained > 0 and is_agreed(gained, spent, visitor, was) { result.is_true_to(now, was) }
  claim if gained < 0 and is_agreed(-gained, -spent, was, visitor) { result.is_true_to(now, was) }

  (grains, pay) = (Int(now.phosphorus) - was.phosphorus, Int(was.sugar) - now.sugar)
  if grains > 0 {
    Deal {
      seller: :tip,
      flow: Flow { grains, sugar: pay },
      ask: visitor.ask(),
      bid: was.bid(),
      tick,
    }
  } else {
    flow = Flow { grains: -grains, sugar: -pay }
    Deal { seller: :root, flow, ask: was.ask(), bid: visitor.bid(), tick }
  }
}

fn Account.enter_deal(edit self, deal: Deal) {
  entry = if deal.seller == :tip {
    Turnover { bought: deal.flow }
  } else {
    Turnover { sold: deal.flow }
  }

  @turnover = @turnover.plus(entry)
  @spells[0] = @spells[0].plus(entry)
  @last_deal = deal
}
