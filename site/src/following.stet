// Whether the view is still following a tip. A pan ends that, and a zoom doesn't.
import extra/gestures { Motion }

// A pinch moves the fingers' middle too. So two fingers pan only once that has gone this many
// pixels, while their spread has changed by less than this factor.
const least_drift = 48.0
const most_spread = 1.25

// `drift` and `spread` are of the fingers that are down now.
pub type Following { pub readonly is_on: Bool, drift: (F64, F64) = (0.0, 0.0), spread: F64 = 1.0 }

pub fn Following.new(is_on: Bool) -> Following { Following { is_on } }

pub fn Following.start_gesture(edit self) { self = Following(@is_on) }

pub fn Following.notice(edit self, motion: Motion) {
  if motion.pointer_count < 2 {
    if motion.dx != 0 or motion.dy != 0 { @is_on = false }
    return
  }

  (@drift, @spread) = ((@drift.0 + motion.dx, @drift.1 + motion.dy), @spread * motion.scale)
  if @drift.0.hypot(@drift.1) > least_drift and 1 / most_spread < @spread < most_spread {
    @is_on = false
  }
}

fn lasts_through(motions: [Motion]) -> Bool {
  var following = Following(true)
  for motion in motions { following.notice(motion) }
  following.is_on
}

test "a drag, an arrow or two fingers that slide are pans, and the wheel or a pinch isn't" {
  expect not lasts_through([Motion { x: 9, y: 9, dx: 1, pointer_count: 1 }])
  expect not lasts_through([Motion { x: 9, y: 9, dy: -60 }])
  expect not lasts_through(List.filled(10, Motion {
    x: 9,
    y: 9,
    dx: 6,
    scale: 1.01,
    pointer_count: 2,
  }))

  expect lasts_through([Motion { x: 9, y: 9, scale: 3 }])
  expect lasts_through(List.filled(10, Motion { x: 9, y: 9, dx: 6, scale: 1.08, pointer_count: 2 }))
}
