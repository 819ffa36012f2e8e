// The almonds, from the bough to the grave.
import gpu
import graphics { RenderPass }
import random
import shading { Quad, Rgb, Vec2, mix, rgb, saturate, sin, smoothstep, vec2 }
import ../planting { center_of }
import ../rules/almond { Almond, burial_age, landing_age, ripe }
import ../rules/cell { tree_count }
import ../wood { Limb }
import ./lens { Lens, violet }

// Where one almond hangs. `number` is its position in the market's list.
pub data Stalk { number: u32, at: Vec2 }

pub fn stalks(limbs: [Limb]) -> List<Stalk> {
  var rng = random.new(0)
  List.filled_by(tree_count * almond.per_tree, number => {
    tree = almond.tree_of(number)
    twigs = limbs.filter(limb => limb.tree == tree and limb.to.y < -55 and limb.to_radius < 1)
    twig = rng.choice(twigs) else panic("every tree has twigs")
    Stalk { number: u32(number), at: twig.to + vec2(0, 3) }
  })
}

pub inline fn Stalk.fruit(self, crop: [Almond]) -> Almond? { crop.get(Int(@number)) }

// Where a fallen almond is at this age. It drops straight down, and then takes a winding way.
pub fn Stalk.journey(self, fruit: Almond, age: F32) -> Vec2 {
  if age < landing_age {
    return vec2(@at.x, mix(@at.y, -3, (age / landing_age).powi(2)))
  }

  (start, grave) = (vec2(@at.x, -3), center_of(fruit.lump.bed))
  t = (age - landing_age) / (burial_age - landing_age)
  winding = sin(t * 9 + F32(@number)) * 15 + sin(t * 55) * 2.2
  vec2(
    mix(start.x, grave.x, smoothstep(0, 1, t)) + winding * saturate(sin(t * 3.1416).abs() * 3),
    mix(start.y, grave.y, t),
  )
}

fn Stalk.place(self, fruit: Almond) -> Vec2 {
  if fruit.has_fallen { @journey(fruit, min(F32(fruit.lump.age), burial_age)) } else { @at }
}

// An almond is as large as the phosphorus in it makes it.
fn size_of(fruit: Almond) -> F32 { 4.2 * saturate(F32(fruit.lump.phosphorus) / ripe).sqrt() }

pub fn draw(edit pass: RenderPass, all: gpu.Buffer<Stalk>, crop: gpu.Buffer<Almond>, lens: Lens) {
  pass.draw_quads(
    all,
    :alpha,
    stalk => {
      fruit = stalk.fruit(crop.items()) else return Quad.square(stalk.at, 0)
      Quad.square(stalk.place(fruit), size_of(fruit) * 1.1)
    },
    (pixel, stalk) => {
      fruit = try stalk.fruit(crop.items())
      offset = pixel.uv * 2.2 - 1.1
      half_width = 0.6 * (1 - offset.y * offset.y) * (1 - offset.y * 0.25)
      hull(fruit, offset).with_alpha(lens.coverage((offset.x.abs() - half_width) * size_of(fruit)))
    },
  )
}

// A green hull turns violet as it ripens.
fn hull(fruit: Almond, offset: Vec2) -> Rgb {
  ripeness = if fruit.has_fallen { 1 } else { F32(fruit.lump.phosphorus) / ripe }
  roundness = 1.25 - (offset - vec2(-0.2, -0.3)).length() * 0.75
  seam = 0.55 + smoothstep(0, 0.14, (offset.x - 0.15).abs()) * 0.45
  rgb(0.12, 0.3, 0.03).mix(violet * 1.1, smoothstep(0.45, 0.7, ripeness)) * (roundness * seam)
}
