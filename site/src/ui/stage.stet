// The canvas, and what the pointer does on it.
import browser
import extra/gestures { Motion }
import ../following { Following }
import ../picking { Tap }
import ../viewport { Viewport }
import ../wood
import ./garden
import ./inspector

pub var screen: HTMLCanvasElement? = none
pub var viewport = Viewport()
var pointers = gestures.Pointers.new()
var is_working = false
var following = Following(false)

// A pour starts with the press, which makes no stroke until it's known to be a tap or a drag.
pub live is_pouring = @is_working and @pointers.count() > 0 and garden.tool == :fertilizer

// The keyboard's pointer, in the window's pixels. It shows once one of its keys has been pressed.
var marker: (F64, F64)? = none
const marker_step = 16.0

pub fn fit(canvas: HTMLCanvasElement) {
  @viewport.resize(F64(canvas.client_width), F64(canvas.client_height))
}

fn move_view(motion: Motion) {
  @following.notice(motion)
  @viewport.follow(motion)
}

pub fn keep_up_with_the_tip() {
  pick = inspector.pick else return
  if @following.is_on and pick.subject is :tip(_) { @viewport.center_on(pick.at) }
}

// The arrows pan, and + and - zoom.
pub fn move_by_key(event: KeyEvent) {
  (width, height) = @viewport.size()

  // No button has a use for these keys, so they're the view's wherever the focus is.
  press = KeyEvent { ..event, target_is_self: true }
  if gestures.key(press, width, height) is some(motion) { move_view(motion) }
}

fn marker_or_middle() -> (F64, F64) {
  (width, height) = @viewport.size()
  @marker else (width / 2.0, height / 2.0)
}

// Moves the marker by a step, which is a whole stroke if it goes `with_tool`.
pub fn move_marker(across: F64, down: F64, with_tool: Bool = false) {
  (width, height) = @viewport.size()
  (x, y) = marker_or_middle()
  to_x = max(min(x + across * marker_step, width), 0.0)
  to_y = max(min(y + down * marker_step, height), 0.0)
  @marker = (to_x, to_y)
  if not with_tool { return }
  if garden.tool == :loupe { return inspect(to_x, to_y) }

  garden.lift_tool()
  garden.drag_tool(@viewport.point_under(x, y), @viewport.point_under(to_x, to_y))
  garden.lift_tool()
}

pub fn inspect_at_marker() {
  (x, y) = marker_or_middle()
  @marker = (x, y)
  inspect(x, y)
}

fn inspect(x: F64, y: F64) {
  @following = Following(true)
  inspector.inspect(Tap(@viewport.point_under(x, y), @viewport.scale()))
}

// A drag that starts in the soil fertilizes or cuts, with those tools. Any other moves the view,
// and so do two fingers.
fn press(event: PointerEvent) {
  @pointers.press(event)
  @following.start_gesture()
  @marker = none
  is_in_soil = @viewport.point_under(event.x, event.y).y > 0
  is_gardening = garden.tool is :fertilizer | :spade
  @is_working = is_in_soil and is_gardening and event.button == 0 and @pointers.count() == 1
  garden.lift_tool()
}

fn drag(event: PointerEvent) {
  motion = @pointers.move(event) else return
  if not @is_working { return move_view(motion) }
  from = @viewport.point_under(motion.x - motion.dx, motion.y - motion.dy)
  garden.drag_tool(from, @viewport.point_under(motion.x, motion.y))
}

fn lift(event: PointerEvent) {
  at = @viewport.point_under(event.x, event.y)
  if @pointers.lift(event) and event.button == 0 {
    if garden.tool == :loupe {
      inspect(event.x, event.y)
    } else if wood.tree_at(at) is some(tree) {
      garden.toggle_shade(tree)
    }

    if @is_working { garden.drag_tool(at, at) }
  }

  garden.lift_tool()
}

fn cancel(event: PointerEvent) {
  @pointers.cancel(event)
  garden.lift_tool()
}

pub view Stage() {
  <canvas
    role="img"
    aria-label="Four almond trees, and a network of fungal threads in the soil beneath them."
    on.mount={@screen = element}
    class="with-{garden.tool.name}"
    on.pointerdown={press(event)}
    on.pointermove={drag(event)}
    on.pointerup={lift(event)}
    on.pointercancel={cancel(event)}
    on.contextmenu.prevent={}
    on.wheel.prevent={move_view(gestures.wheel(event, always_zooms: true))}
  ></canvas>
  if @marker is some((x, y)) {
    <div class="marker" style.left="{x}px" style.top="{y}px"></div>
  }
}
