import ./lattice { cell_at }
import ./market { Market }
import ./sunlight
import ./trade { most_grains }

const rows = 12

// The soil is thought of as four plots side by side, and pellets are dropped at their middles.
const plot_width = 256

type Plot = u8 where it < 4
type FewTicks = u8 where it < 32
data Helping { plot: Plot, pellets: u8, ticks_after: FewTicks }

fn grains_by_plot(market: Market) -> List<Int> {
  var grains = List.filled(4, 0)
  for place, here in market.cells.items() {
    grains[place % lattice.width / plot_width] += here.purse.phosphorus
  }

  for pellet in market.pellets.items() {
    grains[Int(lattice.column_of(pellet.bed)) / plot_width] += pellet.phosphorus
  }

  grains
}

test "each plot keeps what's sprinkled on it, however fast that comes and however full the soil" (
  helpings: [Helping; 4],
) {
  set_time_limit(2m)

  // The last plot's soil is full for forty cells to either side of its middle.
  var cells = List.filled(lattice.width * rows, Cell {})
  for place, edit here in cells {
    if (place % lattice.width - 896).abs() <= 40 { here.purse.phosphorus = most_grains }
  }

  var market = Market.new(cells, [], [])
  var expected = grains_by_plot(market)
  for helping in helpings {
    middle = cell_at(u32(helping.plot) * plot_width + plot_width / 2, rows / 2)
    for _ in 0..helping.pellets { market.sprinkle(middle) }
    for _ in 0..helping.ticks_after { market.step(sunlight.full_sun) }
    expected[Int(helping.plot)] += Int(helping.pellets) * 1500
    expect grains_by_plot(market) == expected
  }
}
