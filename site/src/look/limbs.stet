// Trunks, branches and roots.
import gpu
import graphics { RenderPass }
import shading { Quad, Rgb, Vec2, mix, noise, rgb, saturate, smoothstep, vec2 }
import ../wood { Limb }
import ./lens { Lens, along }

pub fn draw(edit pass: RenderPass, limbs: gpu.Buffer<Limb>, lens: Lens) {
  pass.draw_quads(
    limbs,
    :alpha,
    limb => Quad.stroke(limb.from, limb.to, limb.from_radius + lens.pixel),
    (pixel, limb) => {
      at = pixel.position_2d()
      t = along(at, limb.from, limb.to)
      radius = mix(limb.from_radius, limb.to_radius, t)
      outside = (at - limb.from.mix(limb.to, t)).length() - radius
      sideways = (limb.to - limb.from).normalize_or_zero().perpendicular()
      across = (at - limb.from).dot(sideways) / radius
      bark(at, sideways * across, limb.along + t * (limb.to - limb.from).length(), across * radius)
        .with_alpha(lens.coverage(outside))
    },
  )
}

// `facing` is the way that this part of the limb's round surface faces. The bark's furrows run
// along the limb.
fn bark(at: Vec2, facing: Vec2, lengthwise: F32, crosswise: F32) -> Rgb {
  furrows = 0.6 + noise(vec2(lengthwise * 0.16, crosswise * 1.3 + 20)) * 0.8
  sunward = vec2(if at.x < 512 { 0.8 } else { -0.8 }, -0.6)
  lit = saturate(facing.dot(sunward))
  bough = rgb(0.035, 0.02, 0.018) + rgb(0.42, 0.19, 0.07) * lit.powi(3)
  root = rgb(0.2, 0.085, 0.035) * (1.15 - facing.length_squared() * 0.75 + lit * 0.5)
  bough.mix(root, smoothstep(-6, 6, at.y)) * furrows
}
