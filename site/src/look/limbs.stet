// Trunks, branches and roots.
import gpu
import graphics { RenderPass }
import shading { Quad, mix, rgb }
import ../wood { Limb }
import ./lens { Lens, along }

pub fn draw(edit pass: RenderPass, limbs: gpu.Buffer<Limb>, lens: Lens) {
  pass.draw_quads(
    limbs,
    :alpha,
    limb => Quad.stroke(limb.from, limb.to, limb.from_radius + lens.pixel),
    (pixel, limb) => {
      at = pixel.position_2d()
      t = along(at, limb.from, limb.to)
      outside = (at - limb.from.mix(limb.to, t)).length() - mix(limb.from_radius, limb.to_radius, t)
      rgb(0.14, 0.07, 0.035).with_alpha(lens.coverage(outside))
    },
  )
}
