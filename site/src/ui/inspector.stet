// What the gardener has picked, and the latest figures about it. It only ever reads the world.
import gpu
import shading { Vec2 }
import ../books/statement { Statement }
import ../picking { Pick }
import ../rules/cell { TreeId }
import ../wood
import ../world { World }

// Figures that change on every frame can't be read.
const refresh_ms = 200.0

// The figures for one card, which are all from the same tick.
pub type Reading = tree(TreeId, Statement)

var pick: Pick? = none
pub var reading: Reading? = none
var next_refresh = 0.0

pub fn close() {
  collect_tree.stop()
  (@pick, @reading, @next_refresh) = (none, none, 0.0)
}

pub fn tap(at: Vec2) {
  close()
  if wood.tree_at(at) is some(tree) { @pick = Pick { subject: :tree(tree), at } }
}

// `now` is the frame's time.
pub fn refresh(world: World, now: F64) {
  subject = @pick?.subject else return
  if now < @next_refresh { return }
  @next_refresh = now + refresh_ms
  match subject {
    :tree(tree) => collect_tree(tree, statement.of(tree, world.books, world.market))
  }
}

action collect_tree(tree: TreeId, take pending: gpu.Value<Statement>) {
  overlap if running

  @reading = :tree(tree, await pending.read())
}
