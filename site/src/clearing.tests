fn box(x: F64, y: F64, width: F64, height: F64) -> Rect { Rect { x, y, width, height } }

const ledger = box(8, 8, 374, 104)
const toolbar = box(8, 730, 374, 62)
const caption = box(8, 680, 374, 44)

fn on_a_phone(ring: Rect) -> Surroundings {
  Surroundings { window: (390, 800), needed: [ring, ledger, toolbar], wanted: [caption] }
}

test "the card sits above the tools, unless the ring is there" {
  expect on_a_phone(box(100, 200, 34, 34)).place(320, 150) == box(62, 522, 320, 150)
  expect on_a_phone(box(100, 600, 34, 34)).place(320, 150) == box(62, 442, 320, 150)
}

test "on a phone the card is clear of everything, wherever the ring is" (
  x: u16,
  y: u16,
  is_a_tree: Bool,
) {
  size = if is_a_tree { 194.0 } else { 48.0 }
  ring = box(F64(x % 600) - 150, F64(y % 1000) - 150, size, size)
  place = on_a_phone(ring).place(320, 165)
  expect not [ring, ledger, toolbar, caption].any(other => other.overlaps(place))
}

test "if a search of every place finds one that's clear, the card's is clear and in the window" (
  drawn: List<(u8, u8, u8, u8)>,
) {
  boxes = drawn.map(((x, y, width, height)) => box(F64(x), F64(y), F64(width / 3), F64(height / 3)))
  (needed, wanted) = (boxes[..min(boxes.size, 4)], boxes[min(boxes.size, 4)..min(boxes.size, 8)])
  place = Surroundings { window: (200, 200), needed, wanted }.place(90, 60)
  expect 0 <= place.x <= 200 - 90 and 0 <= place.y <= 200 - 60
  for x in 0..=200 - 106 by 2 {
    for y in 0..=200 - 76 by 2 {
      with_gap = box(F64(x), F64(y), 106, 76)
      if needed.any(other => other.overlaps(with_gap)) { continue }
      expect not needed.any(other => other.overlaps(place))
      if not wanted.any(other => other.overlaps(with_gap)) {
        expect not wanted.any(other => other.overlaps(place))
      }
    }
  }
}

test "an empty box is in nobody's way" {
  around = Surroundings { window: (200, 200), needed: [box(150, 160, 0, 0)], wanted: [] }
  expect around.place(90, 60) == box(102, 132, 90, 60)
}
