// The soil, and the phosphorus that lies in it.
import shading { Rgb, Vec2, rgb, saturate }
import ../planting
import ../rules/cell { Cell }
import ./lens { violet }

pub inline fn color_at(at: Vec2, cells: [Cell]) -> Rgb {
  earth = rgb(0.012, 0.008, 0.007)
  place = planting.cell_under(at) else return earth
  here = cell.at(cells, place)
  if here.is_root() { return earth }
  earth + violet * (saturate(F32(here.purse.phosphorus) / 700).sqrt() * 0.4)
}
