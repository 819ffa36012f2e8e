// What the gardener has chosen. The frame loop reads this, and passes it on to the world.
import shading { Vec2 }
import ../rules/cell { TreeId, tree_count }

pub table Pace | speed: F64 {
  paused       | 0.0
  normal       | 1.0
  fast         | 4.0
}

pub type Tool = fertilizer | spade | hand

// How far a tool has been dragged since the last frame. A stroke that's over still has to be made.
pub data Stroke { from: Vec2, to: Vec2, is_over: Bool = false }

pub var tool = Tool.fertilizer
var stroke: Stroke? = none
pub var shaded = [false; tree_count]
pub var pace = Pace.normal
pub var shows_prices = false

// Each season has an orchard of its own.
pub var season = 1

pub fn choose(chosen: Tool) { @tool = chosen }

pub fn drag_tool(from: Vec2, to: Vec2) { @stroke = Stroke { from: @stroke?.from else from, to } }

pub fn lift_tool() {
  if edit @stroke is some(made) { made.is_over = true }
}

// A tool that's still held down starts its next stroke where this one ends.
pub fn take_stroke() -> Stroke? {
  made = try @stroke.take()
  if not made.is_over { @stroke = Stroke { from: made.to, to: made.to } }
  made
}

pub fn replant() { (@season, @shaded) = (@season + 1, [false; tree_count]) }

pub fn toggle_prices() { @shows_prices = not @shows_prices }

pub fn toggle_shade(tree: TreeId) { @shaded[Int(tree)] = not @shaded[Int(tree)] }

// Choosing the pace that's already chosen goes back to normal.
pub fn toggle_pace(chosen: Pace) {
  @pace = if @pace == chosen { :normal } else { chosen }
}
