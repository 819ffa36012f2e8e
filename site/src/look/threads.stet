// The living threads, from hairs to cords.
import gpu
import graphics { RenderPass }
import shading { Quad, Rgb, Vec2, fract, ln, rgb, saturate, smoothstep }
import ../rules/cell { Cell, News }
import ../rules/lattice
import ./lens { Lens, along, knot }

// The piece of thread between two cells.
pub data Strand { from: Vec2, to: Vec2, radius: F32, color: Rgb }

pub fn new_strands(cell_count: Size) -> gpu.Buffer<Strand> {
  nothing = Strand { from: Vec2.zero(), to: Vec2.zero(), radius: 0, color: shading.black }
  gpu.Buffer.filled(cell_count * 2, nothing)
}

// Most cells are bare, so the strands that show are first gathered at the front of a Buffer.
// Returns how many there are.
pub fn gather(
  edit strands: gpu.Buffer<Strand>,
  cells: gpu.Buffer<Cell>,
  lens: Lens,
) -> gpu.Value<u32> {
  gpu.filter(edit strands, strands.size, k => strand(cells.items(), u32.wrap(k), lens))
}

// Each cell has two numbers: an even one for its stem, and an odd one for its graft.
inline fn strand(cells: [Cell], number: u32, lens: Lens) -> Strand? {
  place = number / 2
  here = cell.at(cells, place)
  way = try (if number % 2 == 0 { here.thread.stem } else { here.thread.graft })
  other = lattice.neighbor(place, way)
  vigor = min(here.thread.vigor, cell.at(cells, other).thread.vigor)
  from = knot(cells, place)
  if vigor == 0 or not lens.shows(from, 4) { return none }
  color = if lens.shows_prices {
    price_color(here.demand, lens.time)
  } else {
    color_of(vigor, here.demand, lens.time)
  }

  Strand { from, to: knot(cells, other), radius: radius_of(vigor), color }
}

pub fn radius_of(vigor: u32) -> F32 { 0.1 + (F32(vigor) / 400_000).sqrt() }

// Ripples run out along the threads from the roots, as the news of their prices does.
fn ripple(demand: News, time: F32) -> F32 {
  if demand.strength == 0 { 0 } else { fract(F32(demand.strength) / -7000 - time * 0.3).powi(6) }
}

// A healthy thread is pale blue, and a starving one browns and fades.
fn color_of(vigor: u32, demand: News, time: F32) -> Rgb {
  thickness = saturate(ln(1 + F32(vigor) / 2500) / 5)
  healthy = rgb(0.075, 0.15, 0.2).mix(rgb(0.3, 0.4, 0.46), thickness)
    + rgb(0.16, 0.34, 0.36) * ripple(demand, time)
  rgb(0.09, 0.035, 0.015).mix(healthy, smoothstep(100, 800, F32(vigor)))
}

// The better the price that a thread has heard of, the warmer it is. One that has heard of none is
// red.
fn price_color(demand: News, time: F32) -> Rgb {
  if demand.strength == 0 { return rgb(0.7, 0.02, 0.03) }
  strength = F32(demand.strength)
  heat = rgb(0.03, 0.05, 0.6)
    .mix(rgb(0.02, 0.5, 0.4), smoothstep(36_000, 49_000, strength))
    .mix(rgb(1.5, 0.9, 0.1), smoothstep(50_000, 60_000, strength))
  heat * (0.7 + ripple(demand, time) * 1.2)
}

pub fn draw(edit pass: RenderPass, strands: gpu.Buffer<Strand>, count: gpu.Value<u32>, lens: Lens) {
  // Strands overlap at their ends, so they're blended by :max, which leaves no beads there.
  pass.draw_quads(
    strands,
    :max,
    strand => Quad.stroke(strand.from, strand.to, strand.radius + lens.pixel),
    (pixel, strand) => {
      at = pixel.position_2d()
      distance = (at - strand.from.mix(strand.to, along(at, strand.from, strand.to))).length()

      // A hair that's thinner than a pixel is drawn a pixel wide, and fainter.
      radius = max(strand.radius, lens.pixel / 2)
      (
        strand.color * (lens.coverage(distance - radius) * (strand.radius / radius).pow(0.7))
      ).opaque()
    },
    only_first: copy count,
  )
}
