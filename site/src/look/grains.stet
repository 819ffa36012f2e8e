// The tips, each drawn as a grain of what it carries: gold for sugar, and violet for phosphorus.
import gpu
import graphics { RenderPass }
import shading { Quad, Rgb, Vec2, direction, exp, random, rgb, saturate }
import ../rules/cell { Cell }
import ../rules/tip { Tip }
import ./lens { Lens, gold, knot, violet }
import ./threads

pub data Grain { at: Vec2, radius: F32, color: Rgb }

// A spore's grain isn't drawn.
pub fn Grain.is_awake(self) -> Bool { @radius > 0 }

pub fn new_grains(tip_count: Size) -> gpu.Buffer<Grain> {
  gpu.Buffer.filled(tip_count, Grain { at: Vec2.zero(), radius: 0, color: shading.black })
}

// A tip hops from cell to cell, and its grain glides after it. `ticks` have passed since the last
// frame.
pub fn follow(
  edit grains: gpu.Buffer<Grain>,
  tips: gpu.Buffer<Tip>,
  cells: gpu.Buffer<Cell>,
  ticks: F32,
) {
  easing = 1 - exp(-ticks * 0.6)
  grains.each((k, edit grain) => {
    tip = tips.items().get(k) else return
    goal = grain_of(tip, k, cells.items())
    share = if grain.radius == 0 { 1 } else { easing }
    grain = Grain {
      ..goal,
      at: grain.at.mix(goal.at, share),
      color: grain.color.mix(goal.color, share),
    }
  })
}

// Most grains are dust, and a few are large enough for the eye to follow.
inline fn grain_of(tip: Tip, k: Size, cells: [Cell]) -> Grain {
  prominence = random(k).powi(40)
  half_width = 0.2 + threads.radius_of(cell.at(cells, tip.at).thread.vigor) * 1.5
  Grain {
    at: knot(cells, tip.at) + lane(tip, k) * half_width,
    radius: if tip.errand == :spore { 0 } else { 0.13 + prominence * 0.42 },
    color: cargo_color(tip) * (1 + prominence * 1.8),
  }
}

// Traffic keeps to the right, so that a cord's two streams can be told apart.
fn lane(tip: Tip, k: Size) -> Vec2 {
  jostle = direction(random(k +% 200_000) * 99) * random(k +% 400_000)
  way = tip.came else return jostle
  forward = direction(F32(way) * 0.7854)
  forward.perpendicular() * 0.7 + jostle * 0.7 + forward * (random(k +% 600_000) - 0.5)
}

fn cargo_color(tip: Tip) -> Rgb {
  if tip.purse.phosphorus > 0 { return violet * 1.6 }
  rgb(0.3, 0.3, 0.25).mix(gold * 1.45, saturate(F32(tip.purse.sugar) / 16))
}

// Grains cover each other. If their light were added, every busy cord would be white.
pub fn draw(edit pass: RenderPass, grains: gpu.Buffer<Grain>, lens: Lens) {
  pass.draw_quads(
    grains,
    :alpha,
    grain => Quad.square(grain.at, if grain.radius > 0 { grain.radius + lens.pixel } else { 0 }),
    (pixel, grain) => grain.color.with_alpha(
      lens.dot(pixel.position_2d() - grain.at, grain.radius)
    ),
  )
}
