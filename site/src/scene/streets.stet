// The shape of the roads. Each pixel looks only at its nearest junction.
import shading { Vec2, vec2 }
import ../rules/grid { Junction }
import ../rules/roads { Roads }
import ./shapes

pub const half_width: F32 = 0.115

// Roads and buses both start to turn this far from a junction.
pub const corner_radius: F32 = 0.28

// How far the road reaches each way from a junction, which is either to the block's middle or not
// at all.
pub data Crossing { east: F32, south: F32, west: F32, north: F32 }

pub fn crossings(roads: Roads) -> List<Crossing> {
  grid.all_junctions().map(junction => Crossing {
    east: reach(roads, junction, 1, 0),
    south: reach(roads, junction, 0, 1),
    west: reach(roads, junction, -1, 0),
    north: reach(roads, junction, 0, -1),
  })
}

fn reach(roads: Roads, from: Junction, east: Int, south: Int) -> F32 {
  to = grid.junction_at(grid.column_of(from) + east, grid.row_of(from) + south)
  if to is some(next) and roads.joins(from, next) { 1 } else { 0 }
}

// How far a place on the grid is from the nearest curb, which is negative on the road.
pub fn distance(crossings: [Crossing], on_grid: Vec2) -> F32 {
  junction = grid.nearest_junction(on_grid)
  crossings[junction].middle_distance(on_grid - grid.place_of(junction)) - half_width
}

fn Crossing.middle_distance(self, offset: Vec2) -> F32 {
  (across, along) = (@east + @west, @south + @north)
  if across + along == 0 { return 1 }
  if across == 1 and along == 1 {
    // A bend is one corner of a large rounded box.
    inward = offset * vec2(@east - @west, @south - @north)
    return shapes.box(inward - 5, vec2(5, 5), corner_radius).abs()
  }

  level = shapes.line(offset, vec2(-@west, 0), vec2(@east, 0))
  upright = shapes.line(offset, vec2(0, -@north), vec2(0, @south))
  if across + along == 1 { return min(min(level, upright), offset.length() - 0.05) }
  if across == 0 or along == 0 { min(level, upright) } else { shapes.blend(level, upright, 0.1) }
}
