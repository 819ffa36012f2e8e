// One root's record of what has passed between it and the tips.
import ../rules/cell { TreeId }
import ../rules/round { Round }
import ../rules/trade { Purse }

// Grains of phosphorus that went one way, and the sugar that was paid for them. A tree's sugar
// outgrows 32 bits in a few hours, so these are Ints even on the GPU.
pub data Flow { grains: Int = 0, sugar: Int = 0 }

pub fn Flow.plus(self, other: Flow) -> Flow {
  Flow { grains: @grains + other.grains, sugar: @sugar + other.sugar }
}

// The sugar for each grain, in tenths, with halves rounded up.
pub fn Flow.rate(self) -> Int {
  require @grains > 0, @sugar >= 0
  claim 2 * result * @grains - @grains <= 20 * @sugar < 2 * result * @grains + @grains

  (20 * @sugar + @grains) / (2 * @grains)
}

// A root's or a tree's deals, added up.
pub data Turnover { bought: Flow = Flow {}, sold: Flow = Flow {} }

pub fn Turnover.plus(self, other: Turnover) -> Turnover {
  Turnover { bought: @bought.plus(other.bought), sold: @sold.plus(other.sold) }
}

pub type Party = tip | root

// All that one tip and one root traded in one tick. `ask` is the seller's opening ask, and `bid` is
// the buyer's opening bid.
pub data Deal { seller: Party, flow: Flow, ask: u32, bid: u32, tick: u32 }

// A spell is four seconds. Recent deals are those of this spell and the two before it.
const ticks_per_spell = 120

// `place` is the root's cell, and `spilled` is how many grains it has had for nothing. The latest
// of its `spells` is first.
pub data Account {
  place: Size,
  tree: TreeId,
  turnover: Turnover = Turnover {},
  spells: [Turnover; 3] = [Turnover {}; 3],
  spilled: Int = 0,
  last_deal: Deal? = none,
}

pub fn Account.recent(self) -> Turnover { @spells[0].plus(@spells[1]).plus(@spells[2]) }

// Works out the root's meeting again, since the sun and the toll hide the pay by the end of a tick.
pub inline fn Account.enter(edit self, round: Round) {
  if round.tick % ticks_per_spell == 0 { @spells = [Turnover {}, @spells[0], @spells[1]] }

  visitor = round.tips.get(round.winner(@place)) else return
  was = round.cells.get(@place)?.purse else return
  now = round.cell_after_meeting(@place).purse
  if now.phosphorus == was.phosphorus { return }

  if visitor.errand == :spore {
    @spilled += Int(now.phosphorus) - was.phosphorus
  } else {
    @enter_deal(deal_between(visitor.purse, was, now, round.tick))
  }
}

// The deal that took a root's purse from `was` to `now`, with a tip that came with `visitor`.
fn deal_between(visitor: Purse, was: Purse, now: Purse, tick: u32) -> Deal {
  (grains, pay) = (Int(now.phosphorus) - was.phosphorus, Int(was.sugar) - now.sugar)
  if grains > 0 {
    Deal {
      seller: :tip,
      flow: Flow { grains, sugar: pay },
      ask: visitor.ask(),
      bid: was.bid(),
      tick,
    }
  } else {
    flow = Flow { grains: -grains, sugar: -pay }
    Deal { seller: :root, flow, ask: was.ask(), bid: visitor.bid(), tick }
  }
}

fn Account.enter_deal(edit self, deal: Deal) {
  entry = if deal.seller == :tip {
    Turnover { bought: deal.flow }
  } else {
    Turnover { sold: deal.flow }
  }

  @turnover = @turnover.plus(entry)
  @spells[0] = @spells[0].plus(entry)
  @last_deal = deal
}
