// The gardener's strokes, from when they're made until a frame passes them on to the world.
import shading { Vec2 }

pub type Tool = fertilizer | spade | hand | loupe

// One straight move of a tool. It `is_over` if the tool was lifted at its end, and it
// `precedes_undo` if that was the next thing that the gardener asked for.
pub data Stroke {
  tool: Tool,
  from: Vec2,
  to: Vec2,
  is_over: Bool = false,
  precedes_undo: Bool = false,
}

// Any number of moves can come between two frames. A tool that's `held` down works on the spot.
pub type Strokes {
  waiting: Deque<Stroke> = Deque(),
  held: Stroke? = none,
  is_undo_due: Bool = false,
}

pub fn Strokes.new() -> Strokes { Strokes {} }

pub fn Strokes.drag(edit self, tool: Tool, from: Vec2, to: Vec2) {
  @waiting.push_back(Stroke { tool, from: @held?.to else from, to })
  @held = Stroke { tool, from: to, to }
}

pub fn Strokes.lift(edit self) {
  resting = @held.take() else return
  last = @waiting.pop_back() else resting
  @waiting.push_back(Stroke { ..last, is_over: true })
}

// An undo waits its turn, so it's of the pour that came before it, however the frames fall.
pub fn Strokes.ask_to_undo(edit self) {
  if edit @waiting.last() is some(last) { last.precedes_undo = true } else { @is_undo_due = true }
}

// Whether an undo comes before the next stroke.
pub fn Strokes.take_undo(edit self) -> Bool { replace(edit @is_undo_due, false) }

// How many strokes a frame should take.
pub fn Strokes.due(self) -> Size {
  max(@waiting.size, if @held is none { 0 } else { 1 })
}

pub fn Strokes.next(edit self) -> Stroke? {
  stroke = @waiting.pop_front() else return @held
  if stroke.precedes_undo { @is_undo_due = true }
  stroke
}
