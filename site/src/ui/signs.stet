// The sign beside each tree, which shades it when it's pressed.
import icons { Icon }
import shading { vec2 }
import ../rules/cell { TreeId, tree_count }
import ../wood
import ./garden
import ./stage

// They're named after kinds of almond.
const names: [Str; tree_count] = ["Carmel", "Marcona", "Sonora", "Mission"]

pub view Signs() {
  <div class="signs">
    for number in 0..tree_count { <Sign tree={TreeId(number)}/> }
  </div>
}

view Sign(tree: TreeId) {
  live corner = stage.viewport.window_point(wood.foot_of(tree) + vec2(12, -6))
  live is_shaded = garden.shaded[Int(tree)]

  <button
    class="sign"
    style.left="{@corner.0}px"
    style.top="{@corner.1}px"
    aria-label="Shade {names[Int(tree)]}"
    aria-pressed={@is_shaded}
    on.click={garden.toggle_shade(tree)}
  >
    <strong>
      <Icon name={if @is_shaded { icons.umbrella } else { icons.sun }}/>{names[Int(tree)]}
    </strong>
  </button>
}
