// Everything behind the trees: a late afternoon sky, and hills with more orchards on them.
import shading { Rgb, Vec2, exp, fract, floor, noise, random, rgb, saturate, smoothstep, vec2 }
import ./lens { Lens }

const sun = vec2(512, -66)

pub fn color_at(at: Vec2, lens: Lens) -> Rgb {
  var color = open_sky(at, lens.time)
  for k in 0..3 {
    nearness = F32(k) / 2
    haze = rgb(1.05, 0.45, 0.22).mix(rgb(0.3, 0.2, 0.3), saturate((at.x - sun.x).abs() / 450))
    hill = haze.mix(rgb(0.025, 0.05, 0.035), 0.3 + nearness * 0.6)
    color = color.mix(hill, lens.coverage(ridge(at.x, nearness) - at.y))
  }

  color
}

fn open_sky(at: Vec2, time: F32) -> Rgb {
  height = -at.y / 190
  clear = rgb(1.7, 0.66, 0.22)
    .mix(rgb(0.24, 0.27, 0.42), smoothstep(0.05, 0.55, height))
    .mix(rgb(0.03, 0.085, 0.22), smoothstep(0.3, 1.05, height))
  from_sun = ((at - sun) * vec2(0.6, 1)).length()
  glare = rgb(2.2, 1.15, 0.4) * exp(-from_sun / 42)
    + rgb(9, 7, 4) * smoothstep(10.5, 9.5, (at - sun).length())

  drift = vec2((at.x + time * 2) / 170, at.y / 17)
  wisps = noise(drift) * 0.6 + noise(drift * 2.7 + 9) * 0.28 + noise(drift * vec2(9, 6)) * 0.12
  cloud = smoothstep(0.52, 0.8, wisps) * smoothstep(0.25, 0.5, height)
  clear.mix(rgb(1.1, 0.45, 0.32), cloud * 0.4) + glare
}

// The height of a hill's skyline. The nearer ones have rows of round trees along the top.
fn ridge(x: F32, nearness: F32) -> F32 {
  slope = noise(vec2(x / (150 + nearness * 60), 3 + nearness * 17))
    + noise(vec2(x / 37, nearness * 9)) * 0.14
  row = x / (3 + nearness * 6)
  across = fract(row) * 2 - 1
  tree =
    saturate(1 - across * across).sqrt() * (0.5 + random(floor(row).to_int_clamped(0, 9999)) * 0.5)
  -(4 + (1 - nearness) * 20) - slope * (38 - nearness * 24) - tree * nearness * 4.5
}
