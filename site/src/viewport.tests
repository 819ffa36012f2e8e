fn sized(window_width: F64, window_height: F64) -> Viewport {
  var viewport = Viewport {}
  viewport.resize(window_width, window_height)
  viewport
}

test "a wide window shows the whole orchard" {
  expect sized(2048, 1200).camera() == Camera2d { top_left: vec2(0, -190), size: vec2(1024, 600) }
}

test "a phone shows one tree, from the sky into the bedrock" {
  expect sized(380, 760).camera() == Camera2d { top_left: vec2(197, -260), size: vec2(380, 760) }
}

test "zooming keeps the point under the pointer still" {
  var viewport = sized(1024, 600)
  viewport.follow(Motion { x: 300, y: 400, scale: 4 })
  expect viewport.point_under(300, 400) == vec2(300, 210)
  expect viewport.camera().size == vec2(256, 150)
}

test "no gesture shows what's beyond the sides" (moves: List<(i16, i16, u8)>) {
  var viewport = sized(800, 500)
  for (dx, dy, zoom) in moves {
    viewport.follow(Motion { x: 90, y: 70, dx: F64(dx), dy: F64(dy), scale: F64(zoom) / 64 + 0.1 })
    camera = viewport.camera()
    expect camera.top_left.x >= 0 and camera.top_left.x + camera.size.x <= 1024.01
  }
}

fn middle_of(viewport: Viewport) -> (F64, F64) {
  viewport.placement.point_under(viewport.width / 2, viewport.height / 2)
}

// The nearest middle to `wanted` for a view of this length that stays between two limits.
fn nearest_middle(wanted: F64, length: F64, low: F64, high: F64) -> F64 {
  if length >= high - low { return (low + high) / 2 }
  wanted.clamp(low + length / 2, high - length / 2)
}

type Side = u16 where 1 <= it <= 4000

test "through any run of windows, a moved view is as near to where it was left as each allows" (
  zoom: u8,
  drag: (i16, i16),
  windows: List<(Side, Side)>,
) {
  var viewport = sized(800, 500)
  (dx, dy) = (F64(drag.0), F64(drag.1))
  viewport.follow(Motion { x: 300, y: 400, dx, dy, scale: 1.1 + F64(zoom) / 16 })
  (chosen_scale, (chosen_x, chosen_y)) = (viewport.scale(), middle_of(viewport))
  for (width, height) in windows + [(800, 500)] {
    viewport.resize(F64(width), F64(height))
    (scale, (x, y)) = (viewport.scale(), middle_of(viewport))
    expect scale == max(chosen_scale, F64(width) / 1024)
    expect (x - nearest_middle(chosen_x, F64(width) / scale, 0, 1024)).abs() < 0.001
    expect (y - nearest_middle(chosen_y, F64(height) / scale, sky_top, rock_bottom)).abs() < 0.001
  }
}

test "a view that hasn't moved, or is zoomed all the way out, fits any new window afresh" (
  first: (Side, Side),
  second: (Side, Side),
) {
  if first == second { return }
  var viewport = sized(F64(first.0), F64(first.1))
  for scale in each([], [1.0], [3.0, 0.000001]) { viewport.follow(Motion { x: 0, y: 0, scale }) }
  viewport.resize(F64(second.0), F64(second.1))
  expect viewport.camera() == sized(F64(second.0), F64(second.1)).camera()
}

test "a phone that has only been panned keeps its place when it's a little shorter" {
  var viewport = sized(380, 760)
  viewport.follow(Motion { x: 0, y: 0, dx: -250 })
  viewport.resize(380, 700)
  expect (viewport.scale(), middle_of(viewport).0) == (1, 637)
}

test "a drag that goes nowhere isn't a move" {
  var viewport = sized(3276, 3577)
  viewport.follow(Motion { x: 0, y: 0, dy: 50 })
  viewport.resize(380, 760)
  expect viewport.camera() == sized(380, 760).camera()
}

test "centering keeps the zoom, and brings a point as near to the middle as the limits allow" (
  zoom: u8,
  point: (u16, u8),
) {
  var viewport = sized(800, 500)
  viewport.follow(Motion { x: 300, y: 400, scale: 1 + F64(zoom) / 4 })
  (scale, at) = (viewport.scale(), vec2(F32(point.0 % 1024), F32(point.1)))
  viewport.center_on(at)
  (x, y) = middle_of(viewport)
  expect viewport.scale() == scale
  expect (x - nearest_middle(F64(at.x), 800 / scale, 0, 1024)).abs() < 0.001
  expect (y - nearest_middle(F64(at.y), 500 / scale, sky_top, rock_bottom)).abs() < 0.001
}
