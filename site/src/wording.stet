// How the signs and the cards put their figures into words.
import ./books/account { Flow, Turnover }
import ./rules/cell { tree_count }

// They're named after kinds of almond.
pub const tree_names: [Str; tree_count] = ["Carmel", "Marcona", "Sonora", "Mission"]

pub fn counted(count: Int, noun: Str) -> Text {
  "{count.with_commas()} {noun}{if count == 1 { "" } else { "s" }}"
}

fn rate(flow: Flow) -> Text {
  tenths = flow.rate()
  "{(tenths / 10).with_commas()}.{tenths % 10} a grain"
}

// A sign's line about its tree's recent deals.
pub fn going_rate(recent: Turnover) -> Text {
  if recent.sold.grains > recent.bought.grains { return "gets {rate(recent.sold)}" }
  if recent.bought.grains > 0 { "pays {rate(recent.bought)}" } else { "no deals" }
}
