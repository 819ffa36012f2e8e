// What every shader needs to know about the frame, and the colors and shapes that they share.
import shading { Camera2d, Rgb, Vec2, rgb, saturate, vec2 }
import ../planting { center_of }
import ../rules/cell { Cell }

pub const gold = rgb(1, 0.47, 0.035)
pub const violet = rgb(0.3, 0.075, 1)

// `pixel` is the width of one pixel, in cells. With `shows_prices`, the threads are colored by
// the news that they carry, and the grains are left out.
pub data Lens { camera: Camera2d, pixel: F32, time: F32, shows_prices: Bool = false }

pub fn Lens.shows(self, at: Vec2, margin: F32) -> Bool {
  from_middle = (at - @camera.top_left - @camera.size / 2).abs()
  from_middle.x < @camera.size.x / 2 + margin and from_middle.y < @camera.size.y / 2 + margin
}

// How much of a pixel a shape covers, when the pixel's middle is this far outside it.
pub fn Lens.coverage(self, outside: F32) -> F32 { saturate(0.5 - outside / @pixel) }

// The same for a disc. One that's smaller than a pixel is drawn a pixel wide, and fainter.
pub fn Lens.dot(self, offset: Vec2, radius: F32) -> F32 {
  drawn = max(radius, @pixel * 0.6)
  @coverage(offset.length() - drawn) * (radius / drawn).powi(2)
}

// The point that a cell's thread passes through.
pub inline fn knot(cells: [Cell], place: u32) -> Vec2 {
  spot = cell.at(cells, place).thread.spot
  center_of(place) + vec2(F32(spot.x), F32(spot.y)) / 256 - 0.5
}

// How far along a line its nearest point to `at` is, from 0 to 1.
pub fn along(at: Vec2, from: Vec2, to: Vec2) -> F32 {
  saturate((at - from).dot(to - from) / max((to - from).length_squared(), 0.0001))
}
