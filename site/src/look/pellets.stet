// Pellets of fertilizer, which drop into place and then melt away.
import gpu
import graphics { RenderPass }
import shading { Quad, Vec2, saturate, vec2, white }
import ../planting { center_of }
import ../rules/fertilizer { pellet_grains, settling_age }
import ../rules/lump { Lump }
import ./lens { Lens, violet }

fn place_of(pellet: Lump) -> Vec2 {
  center_of(pellet.bed) - vec2(0, 9 * (1 - saturate(F32(pellet.age) / settling_age).powi(2)))
}

fn radius_of(pellet: Lump) -> F32 {
  1.7 * saturate(F32(pellet.phosphorus) / pellet_grains).sqrt()
}

pub fn draw(edit pass: RenderPass, pellets: gpu.Buffer<Lump>, lens: Lens) {
  pass.draw_quads(
    pellets,
    :alpha,
    pellet => Quad.square(place_of(pellet), radius_of(pellet) * 1.5),
    (pixel, pellet) => {
      shine = saturate(1 - (pixel.uv - 0.4).length() * 5)
      (violet * 3 + white * shine).with_alpha(
        lens.dot(pixel.position_2d() - place_of(pellet), radius_of(pellet))
      )
    },
  )
}
