// How the signs and the cards put their figures into words.
import ./books/account { Flow, Turnover }

fn rate(flow: Flow) -> Text {
  tenths = flow.rate()
  "{(tenths / 10).with_commas()}.{tenths % 10} a grain"
}

// A sign's line about its tree's recent deals.
pub fn going_rate(recent: Turnover) -> Text {
  if recent.sold.grains > recent.bought.grains { return "gets {rate(recent.sold)}" }
  if recent.bought.grains > 0 { "pays {rate(recent.bought)}" } else { "no deals" }
}
