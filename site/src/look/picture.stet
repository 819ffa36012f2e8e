// Puts a frame together, from the back to the front.
import browser
import gpu
import graphics { Frame }
import random
import shading { Rgb, Vec2, exp, transparent }
import ../rules/cell { Cell }
import ../world { World }
import ./foliage { Sprig }
import ./grains { Grain }
import ./lens { Lens }
import ./limbs
import ./sky
import ./soil
import ./threads { Strand }
import ../wood { Limb }

// What's kept on the GPU only to be drawn.
pub type Picture {
  limbs: gpu.Buffer<Limb>,
  sprigs: gpu.Buffer<Sprig>,
  strands: gpu.Buffer<Strand>,
  grains: gpu.Buffer<Grain>,
}

pub fn Picture.new(world: World) -> Picture {
  var rng = random.new(5)
  Picture {
    limbs: gpu.Buffer.of(world.limbs),
    sprigs: gpu.Buffer.of(foliage.sprigs(world.limbs, edit rng)),
    strands: threads.new_strands(world.market.cells.size),
    grains: grains.new_grains(world.market.tips.size),
  }
}

pub fn Picture.draw(edit self, canvas: HTMLCanvasElement, world: World, lens: Lens) {
  strand_count = threads.gather(edit @strands, world.market.cells, lens)
  grains.place(edit @grains, world.market.tips, world.market.cells, lens)

  var frame = Frame.new(canvas)
  scene = frame.render_to_texture(frame.width, frame.height, transparent, (edit pass) => {
    pass.camera = lens.camera
    pass.fill(pixel => backdrop(pixel.position_2d(), world.market.cells.items(), lens))
    limbs.draw(edit pass, @limbs, lens)
    foliage.draw(edit pass, @sprigs, lens)
    threads.draw(edit pass, @strands, strand_count, lens)
    grains.draw(edit pass, @grains, lens)
  })

  frame.render_to_screen(shading.black, (edit pass) => {
    pass.fill(pixel => pixel.sample(scene, pixel.uv).rgb().map(light => 1 - exp(-light)))
  })
}

inline fn backdrop(at: Vec2, cells: [Cell], lens: Lens) -> Rgb {
  if at.y < soil.surface(at.x) { sky.color_at(at, lens) } else { soil.color_at(at, cells, lens) }
}
