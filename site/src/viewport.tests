fn sized(window_width: F64, window_height: F64) -> Viewport {
  var viewport = Viewport {}
  viewport.resize(window_width, window_height)
  viewport
}

test "a wide window shows the whole orchard" {
  expect sized(2048, 1200).camera() == Camera2d { top_left: vec2(0, -190), size: vec2(1024, 600) }
}

test "a phone shows one tree, from the sky to the bedrock" {
  expect sized(380, 760).camera() == Camera2d { top_left: vec2(197, -260), size: vec2(380, 760) }
}

test "zooming keeps the point under the pointer still" {
  var viewport = sized(1024, 600)
  viewport.follow(Motion { x: 300, y: 400, scale: 4 })
  expect viewport.point_under(300, 400) == vec2(300, 210)
  expect viewport.camera().size == vec2(256, 150)
}

test "no gesture shows what's beyond the sides" (moves: List<(i16, i16, u8)>) {
  var viewport = sized(800, 500)
  for (dx, dy, zoom) in moves {
    viewport.follow(Motion { x: 90, y: 70, dx: F64(dx), dy: F64(dy), scale: F64(zoom) / 64 + 0.1 })
    camera = viewport.camera()
    expect camera.top_left.x >= 0 and camera.top_left.x + camera.size.x <= 1024.01
  }
}
