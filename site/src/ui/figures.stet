// The latest census, and the panel that shows where the phosphorus is.
import gpu
import ../books/statement { Recent }
import ../census { Census }
import ../world { World }

pub const history_length = 60

// The oldest is first. `added` is what the gardener had sprinkled when the last was taken.
pub var history: List<Census> = []
var added = 0
pub var recent_deals: Recent? = none

pub fn count(world: World) {
  collect(census.take_of(world.market), world.added)
  collect_deals(statement.recent(world.books))
}

pub fn forget() {
  collect.stop()
  collect_deals.stop()
  (@history, @recent_deals) = ([], none)
}

action collect(take pending: gpu.Value<Census>, added_so_far: Int) {
  skip if running

  @history.push(await pending.read())
  @added = added_so_far
  if @history.size > history_length { _ = @history.remove(0) }
}

action collect_deals(take pending: gpu.Value<Recent>) {
  skip if running

  @recent_deals = await pending.read()
}

pub view Ledger() {
  <section class="ledger panel" aria-label="The ledger">
    <h1>"The Market Under the Orchard"</h1>
    if @history.last() is some(now) {
      <p class="total">
        <b class="violet">{now.phosphorus().with_commas()}</b>
        " grains of phosphorus"
        if @added > 0 { ", {@added.with_commas()} from you" }
      </p>
      <div class="shares" aria-hidden="true">
        <i class="soil" style.flex-grow="{now.in_soil}"></i>
        <i class="fungus" style.flex-grow="{now.in_fungus}"></i>
        <i class="trees" style.flex-grow="{now.in_trees}"></i>
      </div>
      <dl>
        <Figure class="soil" label="Soil" count={now.in_soil}/>
        <Figure class="fungus" label="Fungus" count={now.in_fungus}/>
        <Figure class="trees" label="Trees" count={now.in_trees}/>
        <Figure label="Tips awake" count={now.tips_awake}/>
        <Figure label="Threads" count={now.threads}/>
      </dl>
    }
  </section>
}

view Figure(label: Str, count: Int, ...div) {
  <div ...><dt>{label}</dt><dd>{count.with_commas()}</dd></div>
}
