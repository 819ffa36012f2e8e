// The whole underground world, which lives on the GPU. Other modules can look at it, but can only
// change it through the methods here, so its rules hold whatever they do.
import gpu
import ./almond { Almond, in_almonds }
import ./audit
import ./cell { Cell }
import ./dealing
import ./fertilizer { in_pellets, pellet_grains }
import ./growing
import ./hearsay
import ./holding
import ./ledger { energy, phosphorus, sunshine }
import ./lump { Lump }
import ./pour { Pour }
import ./round { Round }
import ./spade { Point }
import ./steering
import ./sunlight { Light }
import ./tally { Tally }
import ./thread { vigor_per_grain }
import ./tip { Tip }

// Each tick writes the spare buffers from the others, and then they change places.
pub type Market {
  pub readonly cells: gpu.Buffer<Cell>,
  pub readonly tips: gpu.Buffer<Tip>,
  pub readonly almonds: gpu.Buffer<Almond>,
  pub readonly pellets: gpu.Buffer<Lump>,
  pub readonly last_pour: Pour,
  pub readonly roots: gpu.Buffer<u32>,
  pub readonly tick: u32 = 0,
  next_pellet: Size = 0,
  spare_cells: gpu.Buffer<Cell>,
  spare_tips: gpu.Buffer<Tip>,
  tickets: gpu.Buffer<u32>,
  crowds: gpu.Buffer<u32>,
}
  // Phosphorus is never lost, and only the gardener adds any or takes any back.
  claim every method except [sprinkle, take_back] { @phosphorus() == old @phosphorus() }

  // Nothing but a tick's sunshine adds to the sugar and the growth that sugar has paid for.
  claim every method except [step, forage] { @energy() <= old @energy() }

  // Between ticks there's no trade, growth or news. A thread can be cut, and a pellet can melt
  // or be taken back.
  claim every method except [step, forage, move_lumps, sprinkle, take_back] {
    spade.at_most_dug(@cells.items(), (old self).cells.items())
      and @tips.items() == (old self).tips.items()
      and @almonds.items() == (old self).almonds.items()
  }

  // If nothing is growing at the edge of the soil, nothing ever will.
  claim every method {
    @keeps_off_the_margins() or not (old self).keeps_off_the_margins()
  }

  claim every method except [step, forage] { @tick == old @tick }

  // Undo can take only what's in the pellets and the soil, and only from cells that the last pour's
  // own pellets have reached. The ore, and all else that has come to a cell, is safe from it.
  claim every method {
    earlier = (old self).tally()
    if (old self).is_tallied() {
      @is_tallied()
        and @tally().has_spread_within(126, earlier)
        and @tally().spares_the_rest(earlier)
    }
  }

  claim every method except [sprinkle] {
    if (old self).is_tallied() { @last_pour.grains() <= old @last_pour.grains() }
  }

  claim @last_pour.fits(@pellets.size, @cells.size)
    and (@last_pour.first_slot else 0) < @pellets.size
  claim @spare_cells.size == @cells.size and @spare_tips.size == @tips.size
  claim @next_pellet < @pellets.size

pub spec fn Market.phosphorus(self) -> Int {
  in_lumps = in_almonds(@almonds.items()) + in_pellets(@pellets.items())
  phosphorus(@tips.items(), @cells.items()) + in_lumps
}

pub spec fn Market.tally(self) -> Tally { @last_pour.tally(@pellets.items(), @cells.items()) }

// Whether the last pour's grains are where they're counted, as they are on the first day.
pub spec fn Market.is_tallied(self) -> Bool {
  @tally().is_sound() and (@last_pour.first_slot is not none or @last_pour.is_empty())
}

spec fn Market.energy(self) -> Int { energy(@tips.items(), @cells.items()) }

spec fn Market.keeps_off_the_margins(self) -> Bool {
  growing.keeps_off_the_margins(@cells.items(), @tips.items())
}

// The energy that the almonds owe for what they've put on since an earlier state.
spec fn Market.crop_cost(self, earlier: Market) -> Int {
  almond.growth(@almonds.items(), earlier.almonds.items()) * vigor_per_grain
}

// Whether the only soil that differs in `cells` is beside one of this market's lumps.
spec fn Market.seeps_nearby(self, cells: [Cell]) -> Bool {
  every place, was in @cells.items() {
    cells[place] == was
      or was.is_root()
      or almond.is_by_a_grave(place, @almonds.items())
      or fertilizer.is_by_a_pellet(place, @pellets.items())
  }
}

// How things stood in the last tick, once the lumps had moved and before anyone met.
pub inline fn Market.last_round(self) -> Round {
  Round {
    tips: @spare_tips.items(),
    cells: @spare_cells.items(),
    tickets: @tickets.items(),
    crowds: @crowds.items(),
    tick: @tick -% 1,
  }
}

// Whether each cell's phosphorus is what the last round's meeting left there, and each tree came to
// that round with what it had `earlier`. The books rest on this.
pub spec fn Market.follows(self, earlier: Market) -> Bool {
  (round, before) = (@last_round(), earlier.cells.items())
  holding.keeps_to_its_tree(@almonds.items(), round.cells, earlier.almonds.items(), before)
    and round.tick == earlier.tick
    and @cells.size == round.cells.size == before.size
    and every place, here in @cells.items() {
      here.tree == round.cells[place].tree == before[place].tree
        and here.purse.phosphorus == round.cell_after_meeting(place).purse.phosphorus
    }
}

pub fn Market.new(cells: [Cell], tips: [Tip], almonds: [Almond]) -> Market {
  claim result.cells.items() == cells and result.almonds.items() == almonds and result.tick == 0
  claim result.is_tallied() and result.last_pour.grains() == 0

  Market {
    cells: gpu.Buffer.of(cells),
    tips: gpu.Buffer.of(tips),
    almonds: gpu.Buffer.of(almonds),
    pellets: gpu.Buffer.filled(fertilizer.most_pellets, Lump {}),
    last_pour: Pour(fertilizer.most_pellets, cells.size),
    roots: gpu.Buffer.of(cell.roots_of(cells)),
    spare_cells: gpu.Buffer.of(cells),
    spare_tips: gpu.Buffer.of(tips),
    tickets: gpu.Buffer.filled(cells.size, u32(0)),
    crowds: gpu.Buffer.filled(cells.size, u32(0)),
  }
}

// Drops a pellet of fertilizer on a cell, as part of the last pour.
pub fn Market.sprinkle(edit self, bed: u32) {
  claim old @phosphorus() <= @phosphorus() <= old @phosphorus() + pellet_grains
  claim if old @phosphorus() < 4_000_000_000 { @phosphorus() == old @phosphorus() + pellet_grains }
  claim if (old self).is_tallied() {
    @last_pour.grains() - old @last_pour.grains() == @phosphorus() - old @phosphorus()
  }

  claim lump.only_soil_gains(@cells.items(), (old self).cells.items())
  claim @tips.items() == (old self).tips.items() and @almonds.items() == (old self).almonds.items()

  // No cell changes, except near the pellet that has to make way, if that has any grains left.
  spec displaced = (old self).pellets.items()[old @next_pellet]
  spec soil = (old self).cells.items()
  claim if displaced.phosphorus == 0 { @cells.items() == soil }
  claim fertilizer.melts_within(126, displaced, @cells.items(), soil)
  claim if fertilizer.lies_in_the_open(displaced, soil) {
    fertilizer.melts_within(6, displaced, @cells.items(), soil)
      and @pellets.items()[old @next_pellet] == Lump { phosphorus: pellet_grains, bed }
  }

  slot = @next_pellet
  @cells.edit_items((edit cells) => {
    @pellets.edit_items((edit pellets) => {
      @last_pour.unmelted.edit_items((edit unmelted) => {
        @last_pour.melted.edit_items((edit melted) => {
          fertilizer.make_way(edit pellets, slot, edit cells, edit unmelted, edit melted, @tick)
        })
      })
    })
  })

  proof ledger.only_sugar_is_burned(@cells.items(), (old self).cells.items())
  spec before = @pellets.items()
  spec counted = @last_pour.unmelted.items()

  // The pour's share of a pellet is no more than the pellet, so it's proved not to wrap.
  @last_pour.unmelted.each((k, edit grains) => {
    if k == slot and @pellets.items()[k].phosphorus < 4_000_000_000 { grains +%= pellet_grains }
  })

  @pellets.each((k, edit pellet) => {
    if k == slot and pellet.phosphorus < 4_000_000_000 {
      pellet = Lump { phosphorus: pellet.phosphorus + pellet_grains, bed }
    }
  })

  prove @pellets.items() == before.with_item_at(slot, @pellets.items()[slot])
  prove @last_pour.unmelted.items() == counted.with_item_at(slot, @last_pour.unmelted.items()[slot])
  @last_pour.first_slot = @last_pour.first_slot else slot
  @next_pellet = (slot + 1) % @pellets.size
}

// Takes what's left of the last pour out of the world.
pub fn Market.take_back(edit self) {
  claim if (old self).is_tallied() {
    tally.is_taken_out(@pellets.items(), @cells.items(), (old self).tally())
      and @phosphorus() == old @phosphorus() - old @last_pour.grains()
  }

  claim @tips.items() == (old self).tips.items() and @almonds.items() == (old self).almonds.items()
  claim @last_pour.is_empty()

  @last_pour.remove_from(edit @pellets, edit @cells)
  proof if (old self).is_tallied() {
    tally.all_is_accounted_for(@pellets.items(), @cells.items(), (old self).tally())
  }

  // The next pellets go in the slots that this has emptied, so no older one has to make way.
  if @last_pour.first_slot is some(slot) { @next_pellet = slot }
  @last_pour.forget()
}

// Makes the last pour the orchard's for good. The next pellet starts a new one.
pub fn Market.keep_pour(edit self) {
  claim @last_pour.is_empty() and @last_pour.grains() == 0
  claim @cells.items() == (old self).cells.items()

  @last_pour.forget()
}

// Cuts every thread on the straight line between two points.
pub fn Market.cut(edit self, from: Point, to: Point) {
  spec before = (old self).cells.items()
  claim every place, here in @cells.items() {
    if spade.is_in_the_way(u32.wrap(place), from, to) {
      here.thread.vigor == 0 and here.trench == spade.depth
    } else {
      here == before[place]
    }
  }

  @cells.each((place, edit here) => {
    if spade.is_in_the_way(u32.wrap(place), from, to) { spade.dig(edit here) }
  })

  proof ledger.only_threads_are_lost(@cells.items(), before)
}

pub fn Market.step(edit self, light: Light) {
  spec before = (old self).cells.items()
  spec tips_before = (old self).tips.items()
  claim @energy() + @crop_cost(old self) <= old @energy() + sunshine(before, light)
  claim growing.all_is_paid_for(@cells.items(), before, @tips.items(), tips_before)
  claim hearsay.has_spread(@cells.items(), before)
  claim every k, was in tips_before { steering.has_no_shortcut(@tips.items()[k], was, before) }
  claim every here in @cells.items() { not here.is_on_sale or sunlight.is_shaded_root(here, light) }
  claim if (old self).is_tallied() { @tally().has_spread_within(6, (old self).tally()) }

  // The crop is tended, and then the tips have a fair round.
  claim almond.were_tended(@last_round().cells, before, light)
  claim almond.follow_their_trees(@almonds.items(), (old self).almonds.items(), light)
  claim @follows(old self)
  claim (old self).seeps_nearby(@last_round().cells)
  claim @last_round().tips == tips_before
  claim audit.is_fair(@last_round(), @tips.items(), @cells.items(), light)

  // Whatever counts as fair, nothing is taken for free from a tip or from a shaded tree's root.
  claim every k, was in tips_before { dealing.was_not_robbed(@tips.items()[k], was, before) }
  claim every k, was in tips_before { dealing.holds_on_to_its_load(@tips.items()[k], was, before) }
  claim every place, was in before {
    lost = was.purse.phosphorus - @cells.items()[place].purse.phosphorus
    if lost > 0 and sunlight.is_shaded_root(was, light) {
      dealing.found_a_buyer(lost, place, @tips.items(), tips_before)
    }
  }

  @move_lumps(light)
  @forage(light)
  proof hearsay.ignores_old_purses(@cells.items(), @last_round().cells, before)
  proof audit.roots_are_paid(@last_round(), @tips.items(), @cells.items(), light)
}

fn Market.move_lumps(edit self, light: Light) {
  claim almond.were_tended(@cells.items(), (old self).cells.items(), light)
  claim almond.follow_their_trees(@almonds.items(), (old self).almonds.items(), light)
  claim holding.keeps_to_its_tree(
    @almonds.items(),
    @cells.items(),
    (old self).almonds.items(),
    (old self).cells.items(),
  )
  claim (old self).seeps_nearby(@cells.items())
  claim if (old self).is_tallied() {
    @tally().has_spread_within(6, (old self).tally())
      and @last_pour.grains() == old @last_pour.grains()
  }

  claim @energy() + @crop_cost(old self) <= old @energy()

  @cells.edit_items((edit cells) => {
    @almonds.edit_items(
      (edit almonds) => almond.tend(edit almonds, edit cells, @roots.items(), light, @tick)
    )
    spec tended = cells
    @pellets.edit_items((edit pellets) => {
      @last_pour.unmelted.edit_items((edit unmelted) => {
        @last_pour.melted.edit_items((edit melted) => {
          fertilizer.dissolve(edit pellets, edit cells, edit unmelted, edit melted, @tick)
        })
      })
    })

    proof holding.roots_are_untouched(cells, tended)
  })

  proof ledger.only_sugar_is_burned(@cells.items(), (old self).cells.items())
}

// Every tip and every cell takes its turn.
fn Market.forage(edit self, light: Light) {
  spec before = (old self).cells.items()
  spec tips_before = (old self).tips.items()
  claim @energy() <= old @energy() + sunshine(before, light)
  claim growing.all_is_paid_for(@cells.items(), before, @tips.items(), tips_before)
  claim hearsay.has_spread(@cells.items(), before)
  claim every k, was in tips_before { steering.has_no_shortcut(@tips.items()[k], was, before) }
  claim every here in @cells.items() { not here.is_on_sale or sunlight.is_shaded_root(here, light) }
  claim every k, was in tips_before { dealing.holds_on_to_its_load(@tips.items()[k], was, before) }
  claim every place, here in @cells.items() {
    here.purse.phosphorus == @last_round().cell_after_meeting(place).purse.phosphorus
  }

  claim if (old self).is_tallied() { @tally().was_only_dug((old self).tally()) }
  claim @last_round().cells == before and @last_round().tips == tips_before
  claim @last_round().tick == old @tick
  claim audit.is_fair(@last_round(), @tips.items(), @cells.items(), light)

  queue_up(edit @tickets, edit @crowds, @tips, @tick)
  now = Round {
    tips: @tips.items(),
    cells: @cells.items(),
    tickets: @tickets.items(),
    crowds: @crowds.items(),
    tick: @tick,
  }

  @spare_tips.each((k, edit tip) => { tip = now.next_tip(k, @roots.items()) })
  @spare_cells.each((place, edit here) => { here = now.next_cell(place, light) })
  proof ledger.balances(now, @roots.items(), light, @spare_tips.items(), @spare_cells.items())
  proof audit.passes(now, @roots.items(), light, @spare_tips.items(), @spare_cells.items())

  @last_pour.note_digging(@spare_cells.items(), @cells.items())
  swap(edit @tips, edit @spare_tips)
  swap(edit @cells, edit @spare_cells)
  @tick +%= 1
}

// Finds which tip each cell will attend to. The rules hold whoever that is.
fn queue_up(
  edit tickets: gpu.Buffer<u32>,
  edit crowds: gpu.Buffer<u32>,
  tips: gpu.Buffer<Tip>,
  tick: u32,
) {
  tickets.each((_, edit best) => { best = 0 })
  crowds.each((_, edit crowd) => { crowd = 0 })
  tickets.scatter(
    tips.size,
    (a, b) => max(a, b),
    k => {
      tip = try tips.items().get(k)
      (Int(tip.target()), round.ticket(u32.wrap(k), tip, tick))
    },
  )

  crowds.scatter(
    tips.size,
    (a, b) => a +% b,
    k => {
      tip = try tips.items().get(k)
      if tip.errand == :spore { none } else { (Int(tip.at), u32(1)) }
    },
  )
}
