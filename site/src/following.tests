fn lasts_through(motions: [Motion]) -> Bool {
  var following = Following(true)
  for motion in motions { following.notice(motion) }
  following.is_on
}

// Ten moves of six pixels each.
fn slide(fingers: Size, scale: F64 = 1.0) -> List<Motion> {
  List.filled(10, Motion { x: 9, y: 9, dx: 6, scale, pointer_count: fingers })
}

test "a drag, an arrow or two fingers that slide are pans, and the wheel or a pinch isn't" {
  expect not lasts_through([Motion { x: 9, y: 9, dx: 1, pointer_count: 1 }])
  expect not lasts_through([Motion { x: 9, y: 9, dy: -60 }])
  expect not lasts_through(slide(2, scale: 1.01))
  expect lasts_through([Motion { x: 9, y: 9, scale: 3 }])
  expect lasts_through(slide(2, scale: 1.08))
}

test "the finger that's left after a pinch can slip a little without panning" {
  expect lasts_through(slide(2, scale: 1.08) + slide(1)[..2])
  expect not lasts_through(slide(2, scale: 1.08) + slide(1))
}
