// Puts a frame together, from the back to the front.
import browser
import gpu
import graphics { Frame }
import shading { exp, transparent }
import ../world { World }
import ./grains { Grain }
import ./lens { Lens }
import ./limbs
import ./soil
import ./threads { Strand }
import ../wood { Limb }

// What's kept on the GPU only to be drawn.
pub type Picture { limbs: gpu.Buffer<Limb>, strands: gpu.Buffer<Strand>, grains: gpu.Buffer<Grain> }

pub fn Picture.new(world: World) -> Picture {
  Picture {
    limbs: gpu.Buffer.of(world.limbs),
    strands: threads.new_strands(world.market.cells.size),
    grains: grains.new_grains(world.market.tips.size),
  }
}

pub fn Picture.draw(edit self, canvas: HTMLCanvasElement, world: World, lens: Lens) {
  strand_count = threads.gather(edit @strands, world.market.cells, lens)
  grains.place(edit @grains, world.market.tips, world.market.cells, lens)

  var frame = Frame.new(canvas)
  scene = frame.render_to_texture(frame.width, frame.height, transparent, (edit pass) => {
    pass.camera = lens.camera
    pass.fill(pixel => soil.color_at(pixel.position_2d(), world.market.cells.items()))
    limbs.draw(edit pass, @limbs, lens)
    threads.draw(edit pass, @strands, strand_count, lens)
    grains.draw(edit pass, @grains, lens)
  })

  frame.render_to_screen(shading.black, (edit pass) => {
    pass.fill(pixel => pixel.sample(scene, pixel.uv).rgb().map(light => 1 - exp(-light)))
  })
}
