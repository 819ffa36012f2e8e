// Puts a frame together, from the back to the front.
import browser
import gpu
import graphics { Frame }
import shading { Rgb, Vec2, exp, mix, transparent }
import ../census { Census }
import ../rules/cell { Cell, tree_count }
import ../world { World }
import ./almonds { Stalk }
import ./awnings
import ./contacts
import ./foliage { Bloom, Sprig }
import ./glow
import ./grains { Grain }
import ./highlight { Highlight }
import ./lens { Lens }
import ./limbs
import ./pellets
import ./sky
import ./soil
import ./threads { Strand }
import ./worms { Ring }
import ../wood { Limb }

// What's kept on the GPU only to be drawn.
pub type Picture {
  limbs: gpu.Buffer<Limb>,
  sprigs: gpu.Buffer<Sprig>,
  stalks: gpu.Buffer<Stalk>,
  rings: gpu.Buffer<Ring>,
  strands: gpu.Buffer<Strand>,
  pub readonly grains: gpu.Buffer<Grain>,
  bloom: Bloom = [1; tree_count],
}

pub fn Picture.new(world: World) -> Picture {
  stalks = almonds.stalks(world.limbs)
  Picture {
    limbs: gpu.Buffer.of(world.limbs),
    sprigs: gpu.Buffer.of(foliage.sprigs(world.limbs)),
    stalks: gpu.Buffer.of(stalks),
    rings: gpu.Buffer.of(worms.rings(stalks)),
    strands: threads.new_strands(world.market.cells.size),
    grains: grains.new_grains(world.market.tips.size),
  }
}

// The blossom slowly follows each tree's fortunes.
pub fn Picture.tend_blossom(edit self, census: Census, ticks: F32) {
  for tree, edit open in @bloom {
    open = mix(open, foliage.bloom_for(census.stalls[tree]), 1 - exp(-ticks / 200))
  }
}

// `ticks` have passed since the last frame.
pub fn Picture.draw(
  edit self,
  canvas: HTMLCanvasElement,
  world: World,
  lens: Lens,
  ticks: F32,
  picked: Highlight?,
) {
  strand_count = threads.gather(edit @strands, world.market.cells, lens)
  grains.follow(edit @grains, world.market.tips, world.market.cells, ticks)

  var frame = Frame.new(canvas)
  scene = frame.render_to_texture(frame.width, frame.height, transparent, (edit pass) => {
    pass.camera = lens.camera
    pass.fill(pixel => backdrop(pixel.position_2d(), world.market.cells.items(), lens))
    limbs.draw(edit pass, @limbs, lens)
    foliage.draw(edit pass, @sprigs, @bloom, lens)
    threads.draw(edit pass, @strands, strand_count, lens)
    contacts.draw(edit pass, world.market.roots, world.market.cells, lens)
    if not lens.shows_prices { grains.draw(edit pass, @grains, lens) }
    worms.draw(edit pass, @rings, world.market.almonds, lens)
    almonds.draw(edit pass, @stalks, world.market.almonds, lens)
    pellets.draw(edit pass, world.market.pellets, lens)
    awnings.draw(edit pass, awnings.of(world.shade), lens)
  })

  halo = glow.of(edit frame, scene, lens)
  frame.render_to_screen(shading.black, (edit pass) => {
    pass.fill(pixel => {
      light = pixel.sample(scene, pixel.uv).rgb() + pixel.sample(halo, pixel.uv).rgb() * 0.42
      light.map(amount => 1 - exp(-amount))
    })

    pass.camera = lens.camera
    if picked is some(ring) { highlight.draw(edit pass, ring, @grains, lens) }
  })
}

inline fn backdrop(at: Vec2, cells: [Cell], lens: Lens) -> Rgb {
  if at.y < soil.surface(at.x) { sky.color_at(at, lens) } else { soil.color_at(at, cells, lens) }
}
