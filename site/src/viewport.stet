// Which part of the world the window shows. Window positions are in CSS pixels.
import shading { Camera2d, Vec2, vec2 }
import extra/gestures { Motion, Placement }
import ./rules/lattice

// The view never strays above the first of these heights or below the second, unless the window is
// taller than both together.
const sky_top = -190.0
const rock_bottom = 430.0

const closest_scale = 24.0

// A zoom, and the point of the world that's at the middle of the window.
data Focus { scale: F64, middle: (F64, F64) }

// `chosen` is where the gardener last moved the view to, unless that was all the way out. It
// outlasts a window that's too large for it, so a phone that's turned and turned back is as it was.
pub type Viewport {
  width: F64 = 0.0,
  height: F64 = 0.0,
  placement: Placement = Placement {},
  chosen: Focus? = none,
}

pub fn Viewport.new() -> Viewport { Viewport {} }

// A window that changes size keeps the gardener's place. With none to keep, the world fills it.
pub fn Viewport.resize(edit self, window_width: F64, window_height: F64) {
  if window_width == @width and window_height == @height { return }
  (@width, @height) = (window_width, window_height)
  if @chosen is some(focus) { @look_at(focus) } else { @reset() }
}

fn Viewport.look_at(edit self, focus: Focus) {
  (scale, (x, y)) = (max(focus.scale, @widest_scale()), focus.middle)
  @placement = Placement { x: @width / 2.0 - x * scale, y: @height / 2.0 - y * scale, scale }
  @keep_in_bounds()
}

fn Viewport.reset(edit self) {
  scale = max(@widest_scale(), @height / 760.0)

  // A narrow window starts at the second tree, and not at the gap that's in the middle.
  @placement = Placement { x: @width / 2.0 - 387.0 * scale, y: -sky_top * scale, scale }
  @keep_in_bounds()
}

fn Viewport.widest_scale(self) -> F64 { max(@width, 1.0) / lattice.width }

pub fn Viewport.size(self) -> (F64, F64) { (@width, @height) }
pub fn Viewport.scale(self) -> F64 { @placement.scale }

pub fn Viewport.follow(edit self, motion: Motion) {
  before = @placement
  @placement.follow(motion, min_scale: @widest_scale(), max_scale: closest_scale)
  @keep_in_bounds()

  // A gesture that the limits have stopped isn't a move, though it may round the last digit.
  shift = (@placement.x - before.x).abs() + (@placement.y - before.y).abs()
  if @scale() <= @widest_scale() {
    @chosen = none
  } else if @scale() != before.scale or shift > 0.001 {
    @chosen = Focus { scale: @scale(), middle: @placement.point_under(@width / 2.0, @height / 2.0) }
  }
}

// Brings a point as near to the middle of the window as the limits allow.
pub fn Viewport.center_on(edit self, at: Vec2) {
  (x, y) = @window_point(at)
  @follow(Motion { x: @width / 2.0, y: @height / 2.0, dx: @width / 2.0 - x, dy: @height / 2.0 - y })
}

fn Viewport.keep_in_bounds(edit self) {
  scale = @placement.scale
  @placement.x = min(max(@placement.x, @width - lattice.width * scale), 0.0)
  (highest, lowest) = (@height - rock_bottom * scale, -sky_top * scale)
  @placement.y = if highest > lowest {
    (highest + lowest) / 2.0
  } else {
    @placement.y.clamp(highest, lowest)
  }
}

pub fn Viewport.point_under(self, x: F64, y: F64) -> Vec2 {
  (across, down) = @placement.point_under(x, y)
  vec2(F32(across), F32(down))
}

pub fn Viewport.window_point(self, at: Vec2) -> (F64, F64) {
  (@placement.x + F64(at.x) * @placement.scale, @placement.y + F64(at.y) * @placement.scale)
}

pub fn Viewport.camera(self) -> Camera2d {
  top_left = @point_under(0.0, 0.0)
  Camera2d { top_left, size: @point_under(@width, @height) - top_left }
}
