// The ring around what the gardener has picked.
import gpu
import graphics { RenderPass }
import shading { Quad, Vec2, abs, rgb }
import ./grains { Grain }
import ./lens { Lens }

// Word of where a tip is takes a frame or two to reach the page. So a ring around one has its
// `grain`'s number, and is only drawn `at` its last known place while it's a spore. `radius` and
// the `stroke`'s width are in cells.
pub data Highlight { at: Vec2, radius: F32, stroke: F32, grain: u32? }

inline fn Highlight.center(self, grains: [Grain]) -> Vec2 {
  if @grain is some(number) and grains.get(Int(number)) is some(grain) and grain.is_awake() {
    return grain.at
  }

  @at
}

// It has a dark edge, so that it shows against the sky too.
pub fn draw(edit pass: RenderPass, highlight: Highlight, grains: gpu.Buffer<Grain>, lens: Lens) {
  pass.draw_quads(
    gpu.Buffer.of([highlight]),
    :alpha,
    ring => Quad.square(ring.center(grains.items()), ring.radius + lens.pixel),
    (pixel, ring) => {
      distance = (pixel.position_2d() - ring.center(grains.items())).length()
      off_the_line = abs(distance - (ring.radius - ring.stroke))
      color = rgb(0.1, 1, 1) * lens.coverage(off_the_line - ring.stroke / 2)
      color.with_alpha(lens.coverage(off_the_line - ring.stroke))
    },
  )
}
