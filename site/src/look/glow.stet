// The soft light that bright things in the soil cast around them.
import graphics { Extent, Fragment, Frame, Texture }
import shading { Rgb, Vec2, exp, smoothstep, transparent, vec2 }
import ./lens { Lens }

const width = 384
const taps = 8

pub fn of(edit frame: Frame, scene: Texture, lens: Lens) -> Texture {
  height = Extent((width * frame.height / frame.width).clamp(1, 1024))
  texel = vec2(1 / F32(width), 1 / F32(height))
  bright = frame.render_to_texture(width, height, transparent, (edit pass) => {
    pass.camera = lens.camera
    pass.fill(pixel => highlights(pixel, scene, texel) * smoothstep(0, 6, pixel.position_2d().y))
  })

  smeared = frame.render_to_texture(width, height, transparent, (edit pass) => {
    pass.fill(pixel => blur(pixel, bright, vec2(texel.x, 0)))
  })

  frame.render_to_texture(width, height, transparent, (edit pass) => {
    pass.fill(pixel => blur(pixel, smeared, vec2(0, texel.y)))
  })
}

// A grain is much smaller than a texel, so each takes several samples, or the glow would flicker.
inline fn highlights(pixel: Fragment, scene: Texture, texel: Vec2) -> Rgb {
  var sum = shading.black
  for k in 0..9 {
    offset = vec2(F32(k % 3) - 1, F32(k / 3) - 1) / 3
    color = scene.sample(pixel.uv + offset * texel).rgb()
    sum += color * smoothstep(0.2, 0.9, max(color.r, color.b))
  }

  sum / 9
}

inline fn blur(pixel: Fragment, texture: Texture, step: Vec2) -> Rgb {
  var sum = shading.black
  for k in -taps..=taps {
    sum += texture.sample(pixel.uv + step * (F32(k) * 1.5)).rgb() * exp(F32(k).abs() * -0.4)
  }

  sum / 5
}
