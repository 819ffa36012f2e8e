// The tips, each drawn as a grain of what it carries: gold for sugar, and violet for phosphorus.
import gpu
import graphics { RenderPass }
import shading { Quad, Rgb, Vec2, direction, random, rgb, smoothstep }
import ../rules/cell { Cell }
import ../rules/lattice
import ../rules/tip { Tip }
import ./lens { Lens, gold, knot, violet }
import ./threads

pub data Grain { at: Vec2, radius: F32, color: Rgb }

pub fn new_grains(tip_count: Size) -> gpu.Buffer<Grain> {
  gpu.Buffer.filled(tip_count, Grain { at: Vec2.zero(), radius: 0, color: shading.black })
}

pub fn place(
  edit grains: gpu.Buffer<Grain>,
  tips: gpu.Buffer<Tip>,
  cells: gpu.Buffer<Cell>,
  lens: Lens,
) {
  grains.each((k, edit grain) => {
    if tips.items().get(k) is some(tip) { grain = grain_of(tip, k, cells.items(), lens) }
  })
}

inline fn grain_of(tip: Tip, k: Size, cells: [Cell], lens: Lens) -> Grain {
  last = if tip.came is some(way) {
    lattice.neighbor(tip.at, lattice.opposite(way))
  } else {
    tip.at
  }

  on_thread = knot(cells, last).mix(knot(cells, tip.at), lens.progress)
  lane = direction(random(k) * 99) * (0.25 + threads.radius_of(cell.at(cells, tip.at).thread.vigor))
  prominence = random(k +% 500_000).powi(24)
  radius = if tip.errand == :spore { 0 } else { 0.2 + prominence * 0.35 }
  color = if tip.purse.phosphorus > 0 { violet * 1.6 } else { gold }
  Grain {
    at: on_thread + lane * random(k +% 200_000),
    radius,
    color: color * (0.25 + prominence * 1.5),
  }
}

pub fn draw(edit pass: RenderPass, grains: gpu.Buffer<Grain>, lens: Lens) {
  pass.draw_quads(
    grains,
    :add,
    grain => Quad.square(grain.at, if grain.radius > 0 { grain.radius + lens.pixel } else { 0 }),
    (pixel, grain) => {
      radius = max(grain.radius, lens.pixel * 0.7)
      distance = (pixel.position_2d() - grain.at).length()
      grain.color.with_alpha(lens.coverage(distance - radius) * (grain.radius / radius).powi(2))
    },
  )
}
