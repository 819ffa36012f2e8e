// The canvas, and what the pointer does on it.
import browser
import extra/gestures { Motion }
import ../viewport { Viewport }
import ../wood
import ./garden

pub var screen: HTMLCanvasElement? = none
pub var viewport = Viewport()
var pointers = gestures.Pointers.new()

pub fn fit(canvas: HTMLCanvasElement) {
  @viewport.resize(F64(canvas.client_width), F64(canvas.client_height))
}

pub fn move_view(motion: Motion) { @viewport.follow(motion) }

fn tap(event: PointerEvent) {
  if wood.tree_at(@viewport.point_under(event.x, event.y)) is some(tree) {
    garden.toggle_shade(tree)
  }
}

pub view Stage() {
  <canvas
    role="img"
    aria-label="Four almond trees, and a network of fungal threads in the soil beneath them."
    on.mount={@screen = element}
    on.pointerdown={@pointers.press(event)}
    on.pointermove={if @pointers.move(event) is some(motion) { move_view(motion) }}
    on.pointerup={if @pointers.lift(event) { tap(event) }}
    on.pointercancel={@pointers.cancel(event)}
    on.wheel.prevent={move_view(gestures.wheel(event, always_zooms: true))}
  ></canvas>
}
