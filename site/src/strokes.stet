// The gardener's strokes, from when they're made until a frame passes them on to the world.
import shading { Vec2 }

pub type Tool = fertilizer | spade | hand

// How far a tool has been dragged since the last frame. A stroke that's over still has to be made.
pub data Stroke { tool: Tool, from: Vec2, to: Vec2, is_over: Bool = false }

pub type Strokes { stroke: Stroke? = none }

pub fn Strokes.new() -> Strokes { Strokes {} }

pub fn Strokes.drag(edit self, tool: Tool, from: Vec2, to: Vec2) {
  @stroke = Stroke { tool, from: @stroke?.from else from, to }
}

pub fn Strokes.lift(edit self) {
  if edit @stroke is some(made) { made.is_over = true }
}

// How many strokes a frame should take.
pub fn Strokes.due(self) -> Size {
  if @stroke is none { 0 } else { 1 }
}

// A tool that's still held down starts its next stroke where this one ends.
pub fn Strokes.next(edit self) -> Stroke? {
  made = try @stroke.take()
  if not made.is_over { @stroke = Stroke { ..made, from: made.to } }
  made
}
