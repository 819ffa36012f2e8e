// What a tap with the Inspect tool picks.
import gpu
import shading { Vec2, vec2 }
import ./look/grains { Grain }
import ./look/highlight { Highlight }
import ./look/lens { knot }
import ./planting
import ./rules/cell { TreeId }
import ./viewport { Viewport }
import ./wood
import ./world { World }

const reach_in_pixels = 16.0

// A root goes by the number of its account.
pub type Subject = tree(TreeId) | root(u32) | tip(u32)

// `at` is where a tree was tapped, where a root is drawn, or where a tip was last seen awake.
pub data Pick { subject: Subject, at: Vec2 }

const crown_radius: F32 = 92
const ring_in_pixels = 17.0
const stroke_in_pixels = 2.5

// A tree's ring goes round all of it. From too close for that, it goes round the spot that was
// tapped.
pub fn Pick.ring(self, viewport: Viewport) -> Highlight {
  (scale, (_, window_height)) = (viewport.scale(), viewport.size())
  (radius, stroke) = (F32(max(ring_in_pixels / scale, 1.0)), F32(stroke_in_pixels / scale))
  ring = Highlight { at: @at, radius, stroke, grain: none }
  match @subject {
    :tree(tree) if F64(crown_radius) * 2 * scale <= window_height / 2 => Highlight {
      ..ring,
      at: wood.foot_of(tree) + vec2(0, 8 - crown_radius),
      radius: crown_radius,
    }
    :tip(number) => Highlight { ..ring, grain: number }
    else => ring
  }
}

// A tap that reaches this many cells.
pub data Tap { at: Vec2, reach: F32 }

// `scale` is the width of a cell, in pixels.
pub fn Tap.new(at: Vec2, scale: F64) -> Tap {
  Tap { at, reach: F32(max(reach_in_pixels / scale, 1.0)) }
}

// Whether it's in the soil, or no deeper in the bedrock than it can reach.
pub fn Tap.is_in_soil(self) -> Bool { 0 <= @at.y <= planting.depth + @reach }

// Something that's within a tap's reach.
pub data Candidate { is_root: Bool, distance: F32, number: u32, at: Vec2 }

pub fn Candidate.pick(self) -> Pick {
  Pick { subject: if @is_root { :root(@number) } else { :tip(@number) }, at: @at }
}

// It goes by where things are drawn, since a grain may be a few cells from its tip's own.
pub fn nearest(tap: Tap, world: World, grains: gpu.Buffer<Grain>) -> gpu.Value<Candidate?> {
  (accounts, cells) = (world.books.accounts.items(), world.market.cells.items())
  nothing: Candidate? = none
  gpu.reduce(
    max(accounts.size, grains.size),
    nothing,
    (a, b) => better(a, b),
    k => {
      var best = nothing
      if accounts.get(k) is some(root) {
        best = tap.consider(true, k, knot(cells, u32.wrap(root.place)))
      }

      if grains.items().get(k) is some(grain) and grain.is_awake() {
        best = better(best, tap.consider(false, k, grain.at))
      }

      best
    },
  )
}

fn Tap.consider(self, is_root: Bool, number: Size, at: Vec2) -> Candidate? {
  distance = (at - @at).length()
  if distance > @reach { return none }
  Candidate { is_root, distance, number: u32.wrap(number), at }
}

// Any root beats any tip. After that it's the nearer one, and then the one with the lower number.
fn better(first: Candidate?, second: Candidate?) -> Candidate? {
  a = first else return second
  b = second else return first
  is_first = if a.is_root != b.is_root {
    a.is_root
  } else if a.distance != b.distance {
    a.distance < b.distance
  } else {
    a.number < b.number
  }

  if is_first { first } else { second }
}
