// The bus depot, a long lot to the west of its junction. Buses that have work park north of the
// gate, and spare ones south of it. Places here are in grid units.
import shading { Rgb, Vec2, fract, rgb, vec2 }
import ./ground { asphalt }
import ./shapes
import ./stage { Stage }
import ./streets

const driveway: F32 = 1.35
const bay_width: F32 = 0.27
const bay_middle: F32 = 0.46
const first_bay: F32 = 0.42

const paint = rgb(0.45, 0.45, 0.42)
const spare_asphalt = rgb(0.03, 0.11, 0.085)

pub type Yard = working | spare

// The counts say how many buses each yard needs room for.
pub data Depot { gate: Vec2, working_count: F32, spare_count: F32 }

// From a bay to the gate. Bays are numbered outward from the driveway, on alternate sides.
pub fn Depot.way_out(self, yard: Yard, bay: Size) -> List<Vec2> {
  aisle = @gate - vec2(driveway, 0)
  along = (first_bay + F32(bay / 2) * bay_width) * (if yard == :spare { 1 } else { -1 })
  side = if bay % 2 == 0 { -bay_middle } else { bay_middle }
  [aisle + vec2(side, along), aisle + vec2(0, along), aisle, @gate]
}

fn yard_length(bus_count: F32) -> F32 { first_bay + max((bus_count / 2).ceil(), 2) * bay_width }

// The distance to the edge of the lot, which is negative inside it.
pub fn Depot.lot_distance(self, on_grid: Vec2) -> F32 {
  (north, south) = (yard_length(@working_count), yard_length(@spare_count))
  middle = @gate + vec2(-driveway, (south - north) / 2)
  shapes.box(on_grid - middle, vec2(0.76, (north + south) / 2), 0.1)
}

pub fn Depot.curb_distance(self, on_grid: Vec2) -> F32 {
  to_driveway = shapes.line(on_grid, @gate, @gate - vec2(driveway, 0)) - streets.half_width
  shapes.blend(@lot_distance(on_grid), to_driveway, 0.1)
}

// Paints the bays on the lot, which has been paved along with the roads.
pub fn Depot.add_bays(self, under: Rgb, on_grid: Vec2, light: Rgb, stage: Stage) -> Rgb {
  offset = on_grid - @gate + vec2(driveway, 0)
  from_first = offset.y.abs() - first_bay + bay_width / 2
  outside = max(@lot_distance(on_grid) + 0.04, max(0.2 - offset.x.abs(), -from_first - 0.01))
  to_line = (0.5 - (fract(from_first / bay_width) - 0.5).abs()) * bay_width
  surface =
    (if offset.y > 0 { spare_asphalt } else { asphalt }).mix(paint, stage.cover(to_line - 0.008))
  under.mix(surface * light.max(stage.floodlight() * 0.8), stage.cover(outside))
}
