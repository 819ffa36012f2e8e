// The whole underground world, which lives on the GPU. Other modules can look at it, but can only
// change it through the methods here, so its rules hold whatever they do.
import gpu
import ./almond { Almond, in_almonds }
import ./cell { Cell, buried }
import ./ledger { energy, phosphorus, sunshine }
import ./news
import ./round { Round }
import ./sunlight { Light }
import ./tip { Tip }

// Each tick writes the spare buffers from the others, and then they change places.
pub type Market {
  pub readonly cells: gpu.Buffer<Cell>,
  pub readonly tips: gpu.Buffer<Tip>,
  pub readonly almonds: gpu.Buffer<Almond>,
  pub readonly roots: gpu.Buffer<u32>,
  pub readonly tick: u32 = 0,
  spare_cells: gpu.Buffer<Cell>,
  spare_tips: gpu.Buffer<Tip>,
  tickets: gpu.Buffer<u32>,
  crowds: gpu.Buffer<u32>,
}
  claim @spare_cells.size == @cells.size and @spare_tips.size == @tips.size

// Every grain of phosphorus in the world.
pub spec fn Market.phosphorus(self) -> Int {
  phosphorus(@tips.items(), @cells.items()) + in_almonds(@almonds.items())
}

pub fn Market.new(cells: [Cell], tips: [Tip], almonds: [Almond]) -> Market {
  var roots = List<u32>()
  for place, here in cells {
    if here.is_root() { roots.push(u32.wrap(place)) }
  }

  Market {
    cells: gpu.Buffer.of(cells),
    tips: gpu.Buffer.of(tips),
    almonds: gpu.Buffer.of(almonds),
    roots: gpu.Buffer.of(roots),
    spare_cells: gpu.Buffer.of(cells),
    spare_tips: gpu.Buffer.of(tips),
    tickets: gpu.Buffer.filled(cells.size, u32(0)),
    crowds: gpu.Buffer.filled(cells.size, u32(0)),
  }
}

pub fn Market.step(edit self, light: Light) {
  claim @phosphorus() == old @phosphorus()

  @forage(light)
  @almonds.edit_items((edit almonds) => @cells.edit_items((edit cells) => {
    tend_crop(edit almonds, edit cells, @roots.items(), light, @tick)
  }))
}

// Every tip and every cell takes its turn.
fn Market.forage(edit self, light: Light) {
  spec tips = (old self).tips.items()
  spec cells = (old self).cells.items()
  claim phosphorus(@tips.items(), @cells.items()) == phosphorus(tips, cells)
  claim energy(@tips.items(), @cells.items()) <= energy(tips, cells) + sunshine(cells, light)
  claim @almonds.items() == (old self).almonds.items()
  claim every place, here in @cells.items() { news.knows_honestly(here, u32.wrap(place), cells) }

  queue_up(edit @tickets, edit @crowds, @tips, @tick)
  now = Round {
    tips: @tips.items(),
    cells: @cells.items(),
    tickets: @tickets.items(),
    crowds: @crowds.items(),
    tick: @tick,
  }

  @spare_tips.each((k, edit tip) => { tip = now.next_tip(k, @roots.items()) })
  @spare_cells.each((place, edit here) => { here = now.next_cell(place, light) })
  proof ledger.balances(now, @roots.items(), light, @spare_tips.items(), @spare_cells.items())

  swap(edit @tips, edit @spare_tips)
  swap(edit @cells, edit @spare_cells)
  @tick +%= 1
}

// Finds which tip each cell will attend to. The rules hold whoever that is.
fn queue_up(
  edit tickets: gpu.Buffer<u32>,
  edit crowds: gpu.Buffer<u32>,
  tips: gpu.Buffer<Tip>,
  tick: u32,
) {
  tickets.each((_, edit best) => { best = 0 })
  crowds.each((_, edit crowd) => { crowd = 0 })
  tickets.scatter(
    tips.size,
    (a, b) => max(a, b),
    k => {
      tip = try tips.items().get(k)
      (Int(tip.target()), round.ticket(u32.wrap(k), tip, tick))
    },
  )

  crowds.scatter(
    tips.size,
    (a, b) => a +% b,
    k => {
      tip = try tips.items().get(k)
      if tip.errand == :spore { none } else { (Int(tip.at), u32(1)) }
    },
  )
}

// There are few almonds, so one of the GPU's threads sees to them all, in order.
fn tend_crop(edit almonds: [Almond], edit cells: [Cell], roots: [u32], light: Light, tick: u32) {
  claim in_almonds(almonds) + buried(cells) == in_almonds(old almonds) + buried(old cells)

  (almond_count, cell_count) = (almonds.size, cells.size)
  gpu.each_index(1, k => {
    almond.tend(
      edit almonds.chunk(k, almond_count),
      edit cells.chunk(k, cell_count),
      roots,
      light,
      tick,
    )
  })
}
