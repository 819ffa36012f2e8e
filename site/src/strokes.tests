import shading { vec2 }

// What can happen next: the pointer moves with a tool down, it's lifted, or a frame is drawn.
type Step = drag(Tool, u8, u8) | lift | frame

fn take_a_frame(edit strokes: Strokes) -> List<Stroke> {
  List.filled_by(strokes.due(), _ => strokes.next() else panic("a stroke was due"))
}

test "every move reaches the world once, with its own tool, however the frames fall" (
  steps: List<Step>,
) {
  var strokes = Strokes(), taken = List<Stroke>()
  var moves = List<(Tool, Vec2, Vec2)>(), ends = List<Vec2>(), pointer: Vec2? = none
  for step in steps + [:lift, :frame] {
    match step {
      :drag(tool, x, y) => {
        to = vec2(F32(x), F32(y))
        from = pointer else to
        strokes.drag(tool, from, to)
        if from != to { moves.push((tool, from, to)) }
        pointer = to
      }
      :lift => {
        strokes.lift()
        if pointer.take() is some(end) { ends.push(end) }
      }
      :frame => taken.append(take_a_frame(edit strokes))
    }
  }

  expect taken.filter(one => one.from != one.to).map(one => (one.tool, one.from, one.to)) == moves
  expect taken.filter(one => one.is_over).map(one => one.to) == ends
  expect strokes.next() is none
}

test "an undo reaches the world between the same two taps, however the frames fall" (
  steps: List<(Bool, Bool)>,
) {
  // A tap is written as its number, and any run of undos as one -1.
  var strokes = Strokes(), asked = List<Int>(), taken = List<Int>()
  for k, (is_undo, is_before_a_frame) in steps + [(false, true)] {
    if is_undo {
      strokes.ask_to_undo()
    } else {
      strokes.drag(:fertilizer, vec2(F32(k), 0), vec2(F32(k), 0))
      strokes.lift()
    }

    note(edit asked, if is_undo { -1 } else { k })
    if not is_before_a_frame { continue }
    if strokes.take_undo() { note(edit taken, -1) }
    for _ in 0..strokes.due() {
      note(edit taken, strokes.next()?.to.x.to_int() else panic("a tap was due"))
      if strokes.take_undo() { note(edit taken, -1) }
    }
  }

  expect taken == asked and not strokes.take_undo()
}

fn note(edit events: List<Int>, event: Int) {
  if events.last() != event { events.push(event) }
}

test "a tool that's held still works on the spot in every frame" {
  var strokes = Strokes()
  strokes.drag(:fertilizer, vec2(1, 1), vec2(5, 5))
  _ = take_a_frame(edit strokes)
  for _ in 0..3 {
    expect take_a_frame(edit strokes)
      == [Stroke { tool: :fertilizer, from: vec2(5, 5), to: vec2(5, 5) }]
  }
}
