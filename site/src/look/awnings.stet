// The striped awning that the gardener unrolls over a tree, and the shadow that it casts.
import gpu
import graphics { RenderPass }
import shading { Quad, Rgba, Vec2, abs, fract, mix, rgb, saturate, sin, smoothstep, vec2, white }
import ../rules/cell { TreeId, tree_count }
import ../wood
import ./lens { Lens }

const half_width: F32 = 98
const height: F32 = 168

// `unrolled` runs from 0 to 1.
pub data Awning { foot: Vec2, unrolled: F32 }

pub fn of(shade: [F32; tree_count]) -> gpu.Buffer<Awning> {
  gpu.Buffer.of(List.filled_by(tree_count, k => Awning {
    foot: wood.foot_of(TreeId(k)),
    unrolled: shade[k],
  }))
}

pub fn draw(edit pass: RenderPass, awnings: gpu.Buffer<Awning>, lens: Lens) {
  pass.draw_quads(
    awnings,
    :multiply,
    awning => awning.quad(),
    (pixel, awning) => awning.shadow(pixel.position_2d() - awning.foot),
  )
  pass.draw_quads(
    awnings,
    :alpha,
    awning => awning.quad(),
    (pixel, awning) => awning.color_at(pixel.position_2d() - awning.foot, lens),
  )
}

fn Awning.quad(self) -> Quad {
  size = if @unrolled > 0 { vec2(half_width * 2 + 24, height + 30) } else { Vec2.zero() }
  Quad.rectangle(@foot - vec2(0, height / 2), size, 0)
}

// The poles go up first, and then the cloth is drawn across from left to right.
fn Awning.pole_height(self) -> F32 { height * smoothstep(0, 0.4, @unrolled) }
fn Awning.leading_edge(self) -> F32 { half_width * (smoothstep(0.35, 1, @unrolled) * 2 - 1) }

fn cloth_top(x: F32) -> F32 { 3 - height + (1 - (x / half_width).powi(2)) * 7 }

fn Awning.shadow(self, at: Vec2) -> Rgba {
  beneath = smoothstep(-7, 7, min(at.x + half_width, @leading_edge() - at.x) - 4)
  depth = beneath * smoothstep(0, 8, at.y - cloth_top(at.x)) * smoothstep(12, -2, at.y)
  white.mix(rgb(0.17, 0.2, 0.34), depth).opaque()
}

fn Awning.color_at(self, at: Vec2, lens: Lens) -> Rgba {
  across = fract((at.x + half_width) / 14)
  scallop = saturate(1 - (across * 2 - 1).powi(2)).sqrt()
  hem = 12 + scallop * 5 + sin(at.x * 0.09 + lens.time * 2) * 0.7
  down = at.y - cloth_top(at.x)
  outside_cloth = max(max(-down, down - hem), max(-half_width - at.x, at.x - @leading_edge()))
  is_red = fract((at.x + half_width) / 28) < 0.5
  dye = if is_red { rgb(0.75, 0.11, 0.06) } else { rgb(1.7, 1.3, 0.9) }
  cloth = dye * (mix(1.1, 0.6, saturate(down / hem)) * (0.85 + scallop * 0.15))

  outside_pole = max(abs(abs(at.x) - half_width) - 0.9, max(-at.y - @pole_height(), at.y + 1))
  on_cloth = lens.coverage(outside_cloth)
  rgb(0.2, 0.1, 0.045).mix(cloth, on_cloth).with_alpha(max(on_cloth, lens.coverage(outside_pole)))
}
