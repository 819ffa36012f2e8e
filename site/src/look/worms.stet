// The worms that drag fallen almonds under. They have no state, since an almond's age says where
// its worm is.
import gpu
import graphics { RenderPass }
import shading { Quad, Vec2, rgb, sin, smoothstep }
import ../rules/almond { Almond, burial_age, landing_age }
import ./almonds { Stalk }
import ./lens { Lens, along }

// One ring of a worm. `rank` runs from 0 at its tail to 1 at its head.
pub data Ring { stalk: Stalk, rank: F32 }

const rings_per_worm = 22

pub fn rings(all: [Stalk]) -> List<Ring> {
  all.flat_map(stalk => List.filled_by(rings_per_worm, k => Ring {
    stalk,
    rank: F32(k) / rings_per_worm,
  }))
}

// The age at which the almond will be where this ring is now, since the worm goes in front.
fn Ring.lead(self, fruit: Almond) -> F32 { F32(fruit.lump.age) + 4 + @rank * 40 }

fn Ring.opacity(self, fruit: Almond) -> F32 {
  if not fruit.has_fallen { return 0 }
  smoothstep(landing_age + 4, landing_age + 12, @lead(fruit))
    * smoothstep(burial_age + 30, burial_age - 10, F32(fruit.lump.age))
}

pub fn draw(edit pass: RenderPass, all: gpu.Buffer<Ring>, crop: gpu.Buffer<Almond>, lens: Lens) {
  pass.draw_quads(
    all,
    :alpha,
    ring => {
      fruit = ring.stalk.fruit(crop.items()) else return Quad.square(ring.stalk.at, 0)
      (from, to) = ring.span(fruit)
      Quad.stroke(from, to, if ring.opacity(fruit) > 0 { 1.5 + lens.pixel } else { 0 })
    },
    (pixel, ring) => {
      fruit = try ring.stalk.fruit(crop.items())
      (at, (from, to)) = (pixel.position_2d(), ring.span(fruit))
      distance = (at - from.mix(to, along(at, from, to))).length()
      radius = 0.6 + sin(ring.rank * 2.6 + 0.25) * 0.6 + sin(ring.rank * 9 + lens.time * 5) * 0.15
      skin = rgb(0.36, 0.12, 0.09) * (1.2 - (distance / radius).powi(2) * 0.7)
      skin.with_alpha(lens.coverage(distance - radius) * ring.opacity(fruit))
    },
  )
}

fn Ring.span(self, fruit: Almond) -> (Vec2, Vec2) {
  (@stalk.journey(fruit, @lead(fruit)), @stalk.journey(fruit, @lead(fruit) + 40.0 / rings_per_worm))
}
