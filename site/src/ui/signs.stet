// The sign beside each tree, which gives its prices, and shades it when it's pressed.
import icons { Icon }
import shading { vec2 }
import ../census { Stall }
import ../rules/cell { TreeId, tree_count }
import ../rules/lattice
import ../wood
import ../wording { tree_names }
import ./figures
import ./garden
import ./stage

pub view Signs() {
  <div class="signs">
    for number in 0..tree_count { <Sign tree={TreeId(number)}/> }
  </div>
}

view Sign(tree: TreeId) {
  live corner = stage.viewport.window_point(wood.foot_of(tree) + vec2(12, -6))

  // Far out, the signs shrink so that they don't overlap.
  live size = min(stage.viewport.scale() * 1.4, 1.0)

  // The view ends at the orchard's edge, so a sign slides left if it has too little room there.
  live room = stage.viewport.window_point(vec2(lattice.width, 0)).0 - @corner.0
  live is_shaded = garden.shaded[Int(tree)]

  <button
    class="sign"
    style.left="{@corner.0}px"
    style.top="{@corner.1}px"
    style.--size="{@size}"
    style.--room="{@room}px"
    aria-label="Shade {tree_names[Int(tree)]}"
    aria-pressed={@is_shaded}
    on.click={garden.toggle_shade(tree)}
  >
    <strong>
      <Icon name={if @is_shaded { icons.umbrella } else { icons.sun }}/>{tree_names[Int(tree)]}
    </strong>
    <Price stalls={figures.history.map(census => census.stalls[Int(tree)])}/>
    if figures.recent_deals is some(recent) {
      <span class="rate">{wording.going_rate(recent[Int(tree)])}</span>
    }
  </button>
}

// `stalls` is the tree's recent history. A tree that bids nothing is a seller.
view Price(stalls: [Stall]) {
  now = stalls.last() else return

  if now.bid() > 0 {
    <small>"bids " <b class="gold">"{now.bid()} sugar"</b></small>
  } else {
    <small>"asks " <b class="violet">"{now.ask()} sugar"</b></small>
  }

  <svg class="chart" viewBox="0 0 60 100" preserveAspectRatio="none" aria-hidden="true">
    <polyline points={chart_points(stalls)}/>
  </svg>
}

// The line starts out level, and the history comes in from the right.
fn chart_points(stalls: [Stall]) -> Text {
  missing = figures.history_length - stalls.size
  List
    .filled_by(figures.history_length, x => "{x},{100 - stalls[max(x - missing, 0)].bid()}")
    .join(" ")
}
