// How the signs and the cards put their figures into words.
import ./books/account { Deal, Flow, Party, Turnover }
import ./rules/cell { tree_count }
import ./rules/tip { Tip }
import ./world { ticks_per_second }

// They're named after kinds of almond.
pub const tree_names: [Str; tree_count] = ["Carmel", "Marcona", "Sonora", "Mission"]

pub fn counted(count: Int, noun: Str) -> Text {
  "{count.with_commas()} {noun}{if count == 1 { "" } else { "s" }}"
}

pub fn back_in_the_sack(grains: Int) -> Text {
  "{counted(grains, "grain")} {if grains == 1 { "is" } else { "are" }} back in the sack."
}

fn decimal(tenths: Int) -> Text { "{(tenths / 10).with_commas()}.{tenths % 10}" }

fn rate(flow: Flow) -> Text { "{decimal(flow.rate())} a grain" }

// A sign's line about its tree's recent deals.
pub fn going_rate(recent: Turnover) -> Text {
  if recent.sold.grains > recent.bought.grains { return "gets {rate(recent.sold)}" }
  if recent.bought.grains > 0 { "pays {rate(recent.bought)}" } else { "no deals" }
}

// A root's last deal, as it's told after this tick.
pub fn story(deal: Deal, tick: u32) -> Text {
  (seller, buyer) =
    (deal.seller.name, if deal.seller == :tip { Party.root.name } else { Party.tip.name })
  age = decimal(Int(tick -% deal.tick) * 10 / ticks_per_second)
  goods = "{counted(deal.flow.grains, "grain")} for {deal.flow.sugar.with_commas()} sugar"
  "Last deal, {age} seconds ago: the {seller} sold {goods}, at {rate(deal.flow)}. "
    + "The {seller} asked {deal.ask} and the {buyer} bid {deal.bid}."
}

pub fn doing(tip: Tip) -> Str {
  match tip.errand {
    :scout => "It's scouting for new ground."
    :fetch => "It's looking for phosphorus to dig or buy."
    :sell if tip.purse.phosphorus == 0 => "It has just sold its load."
    :sell => "It's carrying its load to market."
    :retire => "It's retiring, and feeding its sugar to the threads."
    :spore => "It has become a spore, and is waiting for a root to wake it."
  }
}
