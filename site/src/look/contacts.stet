// The nodules on the roots where trade happens. Each is the color of what its root has to spare.
import gpu
import graphics { RenderPass }
import shading { Quad, Rgb, smoothstep }
import ../rules/cell { Cell }
import ./lens { Lens, gold, knot, violet }

const radius: F32 = 0.55

pub fn draw(edit pass: RenderPass, roots: gpu.Buffer<u32>, cells: gpu.Buffer<Cell>, lens: Lens) {
  pass.draw_quads(
    roots,
    :alpha,
    place => Quad.square(knot(cells.items(), place), radius + lens.pixel),
    (pixel, place) => {
      offset = pixel.position_2d() - knot(cells.items(), place)
      color_of(cell.at(cells.items(), place)).with_alpha(lens.dot(offset, radius))
    },
  )
}

fn color_of(root: Cell) -> Rgb {
  (violet * 0.7).mix(gold * 0.6, smoothstep(0, 20, F32(root.purse.bid())))
}
