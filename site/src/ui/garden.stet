// What the gardener has chosen. The frame loop reads this, and passes it on to the world.
import ../rules/cell { TreeId, tree_count }

pub table Pace | speed: F64 {
  paused       | 0.0
  normal       | 1.0
  fast         | 4.0
}

pub var shaded = [false; tree_count]
pub var pace = Pace.normal

pub fn toggle_shade(tree: TreeId) { @shaded[Int(tree)] = not @shaded[Int(tree)] }

// Choosing the pace that's already chosen goes back to normal.
pub fn toggle_pace(chosen: Pace) {
  @pace = if @pace == chosen { :normal } else { chosen }
}
