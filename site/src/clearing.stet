// Finds room in the window for the card. Everything here is in CSS pixels.
import page { Rect }

const gap = 8.0

// The card covers none of `needed` if it can help it, and then as little as it can of `wanted`.
pub data Surroundings { window: (F64, F64), needed: List<Rect>, wanted: List<Rect> }

// The best place for a card of this size. Of those that are equally clear, it's the one that's
// nearest to the bottom right corner, where the tools are.
pub fn Surroundings.place(self, width: F64, height: F64) -> Rect {
  others = @needed + @wanted
  columns = starts(width, @window.0, others.map(other => (other.x, other.width)))
  rows = starts(height, @window.1, others.map(other => (other.y, other.height)))
  places = columns.flat_map(x => rows.map(y => Rect { x, y, width, height }))
  places.min_by(
    place => (covered(place, @needed), covered(place, @wanted), -whole(place.x + place.y))
  ) else panic("the window's corners are always tried")
}

// Where a length could start so as to be a gap away from an edge of the window, or of a span in it.
fn starts(length: F64, room: F64, spans: [(F64, F64)]) -> List<F64> {
  last = max(room - length - gap, gap)
  beside = spans.flat_map(((start, size)) => [start - gap - length, start + size + gap])
  beside.map(start => start.clamp(gap, last)) + [gap, last]
}

// The area that a place has in common with these boxes, and with most of the gap around them. An
// empty box, such as a hidden element has, is in nobody's way.
fn covered(place: Rect, boxes: [Rect]) -> Int {
  boxes.filter(box => box.width > 0 and box.height > 0).sum(box => {
    shared(place.x, place.width, box.x, box.width)
      * shared(place.y, place.height, box.y, box.height)
  })
}

fn shared(start: F64, length: F64, other_start: F64, other_length: F64) -> Int {
  margin = gap - 1
  whole(min(start + length, other_start + other_length + margin) - max(start, other_start - margin))
}

fn whole(length: F64) -> Int { length.ceil().to_int_clamped(0, 1_000_000) }
