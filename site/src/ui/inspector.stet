// What the gardener has picked, and the latest figures about it. It only ever reads the world.
import gpu
import ../books/statement { Statement }
import ../look/grains { Grain }
import ../picking { Candidate, Pick, Tap }
import ../reading { Reading, Sighting }
import ../rules/cell { TreeId }
import ../wood
import ../world { World }

// A tree's or a root's figures would be a blur if they changed on every frame.
const refresh_ms = 200.0

// A tap in the soil waits for the next frame, which has the world to search.
var waiting: Tap? = none
pub var pick: Pick? = none
pub var latest: Reading? = none
var next_refresh = 0.0

pub fn close() {
  collect_pick.stop()
  collect_books.stop()
  collect_sighting.stop()
  (@waiting, @pick, @latest, @next_refresh) = (none, none, none, 0.0)
}

pub fn inspect(tap: Tap) {
  close()
  if wood.tree_at(tap.at) is some(tree) {
    @pick = Pick { subject: :tree(tree), at: tap.at }
  } else if tap.is_in_soil() {
    @waiting = tap
  }
}

// Call this before the grains move on from where the gardener saw them.
pub fn search(world: World, grains: gpu.Buffer<Grain>) {
  tap = @waiting.take() else return
  collect_pick(picking.nearest(tap, world, grains))
}

action collect_pick(take pending: gpu.Value<Candidate?>) {
  restart if running

  found = await pending.read()
  @pick = found?.pick()
}

// `now` is the frame's time. A tip is read on every frame, to keep up with where it is.
pub fn refresh(world: World, grains: gpu.Buffer<Grain>, now: F64) {
  subject = @pick?.subject else return
  if now < @next_refresh and subject is not :tip(_) { return }
  @next_refresh = now + refresh_ms
  match subject {
    :tree(tree) => collect_books(tree, statement.of(tree, world.books, world.market))
    :root(number) => collect_sighting(reading.of_root(number, world))
    :tip(number) => collect_sighting(reading.of_tip(number, world, grains))
  }
}

action collect_books(tree: TreeId, take pending: gpu.Value<Statement>) {
  overlap if running

  @latest = :tree(tree, await pending.read())
}

action collect_sighting(take pending: gpu.Value<Sighting?>) {
  overlap if running

  sighting = (await pending.read()) else panic("what was picked is still in the world")
  @latest = sighting.reading
  if sighting.at is some(at) and edit @pick is some(picked) { picked.at = at }
}
