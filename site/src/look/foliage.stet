// The blossom and leaves on the trees, and the grass between them.
import gpu
import graphics { Fragment, RenderPass }
import random { Rng }
import shading {
  fract, mix, Quad, Rgb, Rgba, Vec2, cos, direction, noise, rgb, saturate, sin, smoothstep, vec2,
}
import ../census { Stall }
import ../rules/cell { TreeId, tree_count }
import ../wood { Limb, between }
import ./lens { Lens }
import ./soil

pub type Kind = blossom | leaf | grass | petal

// `whim` is a random number from 0 to 1.
pub data Sprig { kind: Kind, at: Vec2, angle: F32, size: F32, whim: F32, tree: TreeId }

pub fn sprigs(limbs: [Limb]) -> List<Sprig> {
  var all = List<Sprig>(), rng = random.new(0)
  for limb in limbs {
    if limb.to.y > -46 or limb.from_radius > 1.1 { continue }
    for _ in 0..4 { all.push(on_twig(limb, edit rng)) }
  }

  rng.shuffle(edit all)
  for _ in 0..4200 { all.push(blade_of_grass(edit rng)) }
  all
}

fn on_twig(limb: Limb, edit rng: Rng) -> Sprig {
  angle = between(edit rng, 0, 6.3)
  kind = if rng.chance(0.2) { Kind.leaf } else if rng.chance(0.008) { :petal } else { :blossom }
  Sprig {
    kind,
    at: limb.to + direction(angle) * between(edit rng, 0.5, 8.5),
    angle,
    size: between(edit rng, 1.3, 2.1) * (if kind == :leaf { 1.6 } else { 1 }),
    whim: between(edit rng, 0, 1),
    tree: limb.tree,
  }
}

fn blade_of_grass(edit rng: Rng) -> Sprig {
  x = between(edit rng, 0, 1024)
  size = between(edit rng, 1.2, 3) + noise(vec2(x / 9, 4)).powi(3) * 4
  Sprig {
    kind: :grass,
    at: vec2(x, soil.surface(x) - size * 0.6),
    angle: between(edit rng, -2, -1.15),
    size,
    whim: between(edit rng, 0, 1),
    tree: wood.nearest_tree(x),
  }
}

// How much of each tree's blossom is open, from 0 to 1.
pub type Bloom = [F32; tree_count]

// A tree needs both light and phosphorus. One that's shaded bids nothing, and one that's starved of
// phosphorus bids very high.
pub fn bloom_for(stall: Stall) -> F32 {
  if stall.bid() == 0 { 0.3 } else { mix(1, 0.12, smoothstep(72, 97, F32(stall.bid()))) }
}

pub fn draw(edit pass: RenderPass, all: gpu.Buffer<Sprig>, bloom: Bloom, lens: Lens) {
  pass.draw_quads(
    all,
    :alpha,
    sprig => sprig.quad(bloom[Int(sprig.tree)], lens),
    (pixel, sprig) => sprig.color_at(pixel, lens),
  )
}

fn Sprig.quad(self, bloom: F32, lens: Lens) -> Quad {
  if @kind == :petal { return @falling(lens.time) }
  breeze = sin(lens.time * 1.3 - @at.x * 0.03 + @whim * 2)
  sway = vec2(breeze * @at.y * -0.006, 0)
  openness = if @kind == :blossom { saturate((bloom * 1.1 - fract(@whim * 37)) * 10) } else { 1 }
  Quad.rectangle(@at + sway, vec2(2, 2) * (@size * openness), @angle + breeze * 0.13)
}

// A petal flutters down to the grass, and then starts again from its twig.
fn Sprig.falling(self, time: F32) -> Quad {
  fallen = fract(time / 13 + @whim)
  at = vec2(@at.x + fallen * 45 + sin(fallen * 20 + @angle) * 4, @at.y * (1 - fallen) - 3)
  Quad.rectangle(at, vec2(2, 2) * (@size * smoothstep(1, 0.95, fallen)), @angle + fallen * 25)
}

fn Sprig.color_at(self, pixel: Fragment, lens: Lens) -> Rgba {
  offset = pixel.uv * 2 - 1
  outside = match @kind {
    :blossom => offset.length() - 0.78 - cos(offset.y.atan2(offset.x) * 5) * 0.16
    :petal => (offset * vec2(1, 1.7)).length() - 0.55
    :leaf => offset.y.abs() - 0.3 * (1 - offset.x * offset.x)
    :grass => offset.y.abs() - (1 - offset.x) * 0.2 / @size
  }

  (@pigment(offset) * @light()).with_alpha(lens.coverage(outside * @size))
}

fn Sprig.pigment(self, offset: Vec2) -> Rgb {
  petal = rgb(1, 0.5, 0.56).mix(rgb(1, 0.88, 0.84), @whim)
  match @kind {
    :blossom => rgb(0.7, 0.07, 0.17).mix(petal, smoothstep(0.05, 0.45, offset.length()))
    :petal => petal
    :leaf => rgb(0.1, 0.2, 0.04).mix(rgb(0.26, 0.36, 0.06), @whim)
    :grass => rgb(0.03, 0.075, 0.015).mix(rgb(0.22, 0.26, 0.04), @whim * saturate(offset.x + 0.6))
  }
}

// The top of a crown is in warm sunlight, and its underside in the blue of the sky.
fn Sprig.light(self) -> Rgb {
  if @kind == :grass { return rgb(1.3, 1.15, 0.9) }
  from_middle = (@at - wood.foot_of(@tree) - vec2(0, -92)) / 60
  exposure = saturate(0.15 - from_middle.y * 0.45 + noise(@at / 11) * 0.8 + (@whim - 0.5) * 0.3)
  rgb(0.4, 0.3, 0.45).mix(rgb(2.6, 2, 1.6), exposure * exposure)
}
