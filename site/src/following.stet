// Whether the view is still following a tip. A pan ends that, and a zoom doesn't.
import extra/gestures { Motion }

// A pinch moves the fingers' middle too, and so does the finger that's lifted last. So those pan
// only once they've gone this many pixels, while their spread has changed by less than this factor.
const least_drift = 48.0
const most_spread = 1.25

// What the fingers have done since there came to be this many of them.
data Pinch { fingers: Size, drift: (F64, F64) = (0.0, 0.0), spread: F64 = 1.0 }

pub type Following { pub readonly is_on: Bool, pinch: Pinch? = none }

pub fn Following.new(is_on: Bool) -> Following { Following { is_on } }

pub fn Following.start_gesture(edit self) { @pinch = none }

pub fn Following.notice(edit self, motion: Motion) {
  fingers = motion.pointer_count
  if fingers == 0 or (fingers == 1 and @pinch is none) {
    if motion.dx != 0 or motion.dy != 0 { @is_on = false }
    return
  }

  so_far = if @pinch is some(pinch) and pinch.fingers == fingers {
    pinch
  } else {
    Pinch { fingers }
  }

  drift = (so_far.drift.0 + motion.dx, so_far.drift.1 + motion.dy)
  spread = so_far.spread * motion.scale
  @pinch = Pinch { fingers, drift, spread }
  if drift.0.hypot(drift.1) > least_drift and 1 / most_spread < spread < most_spread {
    @is_on = false
  }
}
