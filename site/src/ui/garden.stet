// What the gardener has chosen. The frame loop reads this, and passes it on to the world.
import shading { Vec2 }
import ../rules/cell { TreeId, tree_count }
import ../strokes { Stroke, Strokes, Tool }

pub table Pace | speed: F64 {
  paused       | 0.0
  normal       | 1.0
  fast         | 4.0
}

pub var tool = Tool.fertilizer
var strokes = Strokes()
pub var shaded = [false; tree_count]
pub var pace = Pace.normal
pub var shows_prices = false

// Whether the world had a pour to undo, as of the last frame.
pub var is_undo_offered = false

// Each season has an orchard of its own.
pub var season = 1

pub fn choose(chosen: Tool) {
  if chosen != @tool { lift_tool() }
  @tool = chosen
}

pub fn drag_tool(from: Vec2, to: Vec2) { @strokes.drag(@tool, from, to) }
pub fn lift_tool() { @strokes.lift() }
pub fn strokes_due() -> Size { @strokes.due() }
pub fn take_stroke() -> Stroke? { @strokes.next() }
pub fn forget_strokes() { @strokes = Strokes() }

pub fn offer_undo(is_offered: Bool) { @is_undo_offered = is_offered }
pub fn ask_to_undo() { @strokes.ask_to_undo() }
pub fn take_undo() -> Bool { @strokes.take_undo() }

pub fn replant() { (@season, @shaded) = (@season + 1, [false; tree_count]) }

pub fn toggle_prices() { @shows_prices = not @shows_prices }

pub fn toggle_shade(tree: TreeId) { @shaded[Int(tree)] = not @shaded[Int(tree)] }

// Choosing the pace that's already chosen goes back to normal.
pub fn toggle_pace(chosen: Pace) {
  @pace = if @pace == chosen { :normal } else { chosen }
}
