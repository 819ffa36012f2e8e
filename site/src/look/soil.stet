// The soil in its layers, the phosphorus that lies in it, and the rock beneath.
import shading { Rgb, Vec2, floor, fract, noise, random, rgb, saturate, sin, smoothstep, vec2 }
import ../planting
import ../rules/cell { Cell }
import ../rules/spade
import ./lens { Lens, violet }

// The height of the ground, which is a little above the first row of cells.
pub fn surface(x: F32) -> F32 { -1 - noise(vec2(x / 40, 0.5)) * 2.5 }

pub inline fn color_at(at: Vec2, cells: [Cell], lens: Lens) -> Rgb {
  ground = earth(at, lens)
  stones = stone(at, 17, lens) + stone(at + 77, 6.1, lens) * 0.5
  found = survey(at, cells)
  soil = trenched(ground.mix(ground * 1.7 + 0.002, stones), at, found.y) + ore(at, found.x, lens)
  below = at.y - planting.depth - noise(vec2(at.x / 37, 3.5)) * 4 - noise(vec2(at.x / 6, 9.5)) * 1.2
  if below < -lens.pixel { soil } else { soil.mix(rock(at, below, lens), lens.coverage(-below)) }
}

// Slate, in tilted beds that are cracked into blocks. It fades with the distance `below` its top.
fn rock(at: Vec2, below: F32, lens: Lens) -> Rgb {
  tilted = (at.y + at.x * 0.035 + noise(at * vec2(0.009, 0.02)) * 22 + noise(at * 0.12) * 2) / 15
  bed = floor(tilted)
  along = (at.x + at.y * 0.4 + noise(at * 0.09) * 7) / 70 + noise(vec2(at.x / 90, bed * 7.3)) * 2
  shade = 0.7 + noise(vec2(floor(along) * 3.7, bed * 5.1)) * 0.6 - fract(tilted) * 0.3
  to_crack = min((0.5 - (fract(tilted) - 0.5).abs()) * 15, (0.5 - (fract(along) - 0.5).abs()) * 60)
  face = shade * (0.85 + noise(at * 0.7) * 0.3) * (1 - lens.coverage(to_crack - 0.45) * 0.7)
  rgb(0.017, 0.02, 0.03) * (face * (0.2 + smoothstep(110, 0, below)) + smoothstep(2.5, 0, below))
}

// It's dark, so that the threads show, and it cools from humus to clay.
fn earth(at: Vec2, lens: Lens) -> Rgb {
  depth = at.y + (noise(at * vec2(0.007, 0.012)) - 0.5) * min(at.y, 60)
  layers = rgb(0.045, 0.022, 0.011)
    .mix(rgb(0.016, 0.009, 0.007), smoothstep(0, 36, depth))
    .mix(rgb(0.007, 0.0055, 0.008), smoothstep(60, 180, depth))
    .mix(rgb(0.003, 0.004, 0.008), smoothstep(180, 300, depth))
  seams = noise(vec2(at.x / 130, depth / 7))
  grit =
    (noise(at * 0.6) - 0.5) * 0.5 + (noise(at * 3.1) - 0.5) * smoothstep(0.5, 0.1, lens.pixel) * 0.5
  layers * (0.72 + seams * 0.5 + grit)
}

// Some squares of a grid have a stone in them, lit from above. There are more the deeper it gets.
fn stone(at: Vec2, spacing: F32, lens: Lens) -> F32 {
  square = (at / spacing).map(floor)
  seed = square.x.to_int_clamped(0, 999) * 4 + square.y.to_int_clamped(0, 999) * 4000
  if random(seed) > 0.1 + at.y / 1500 { return 0 }
  center = (square + 0.35 + vec2(random(seed + 1), random(seed + 2)) * 0.3) * spacing
  radius = spacing * (0.1 + random(seed + 3) * 0.2)
  offset = (at - center) * vec2(1, 1.45)
  outside = offset.length() - radius * (0.75 + noise(at * 3 / spacing) * 0.4)
  lens.coverage(outside) * saturate(0.45 - offset.y / radius * 0.5)
}

// Phosphorus is a violet stain, with crystals that glint in it.
fn ore(at: Vec2, richness: F32, lens: Lens) -> Rgb {
  crystal = noise(at * 1.1).powi(3) * (1 + sin(lens.time * 1.7 + noise(at * 0.4) * 25) * 0.6)
  violet * (richness * (0.1 + richness * 0.12 + crystal * 0.9))
}

// A trench is a dark gap with clods of red clay in it, which fade as it fills in.
fn trenched(ground: Rgb, at: Vec2, depth: F32) -> Rgb {
  clods = smoothstep(0.45, 0.75, noise(at * 0.75))
  ground.mix(rgb(0.3, 0.085, 0.035) * clods, smoothstep(0, 0.5, depth))
}

// The soil's richness (x) and the depth of any trench (y), blended between the four nearest cells.
inline fn survey(at: Vec2, cells: [Cell]) -> Vec2 {
  corner = at - 0.5
  top = probe(corner, cells).mix(probe(corner + vec2(1, 0), cells), fract(corner.x))
  bottom = probe(corner + vec2(0, 1), cells).mix(probe(corner + 1, cells), fract(corner.x))
  top.mix(bottom, fract(corner.y))
}

inline fn probe(at: Vec2, cells: [Cell]) -> Vec2 {
  place = planting.cell_under(at) else return Vec2.zero()
  here = cell.at(cells, place)
  richness = if here.is_root() { 0 } else { min(F32(here.purse.phosphorus) / 450, 2.5).sqrt() }
  vec2(richness, F32(here.trench) / spade.depth)
}
