// The river, which runs through town from north to south. Roads may bridge it, but nothing else can
// be built in it. Places here are in grid units, so junctions are at whole numbers.
import shading { Vec2, cos, sin, sqrt }
import ./grid { Junction, place_of }

pub const half_width: F32 = 0.4

// How far a junction has to be from the water to have room for houses or a school.
const building_room: F32 = 0.55

// `phase` decides where the bends fall.
pub data River { phase: F32 = 0.0 }

// How far a place is from the nearest bank, which is negative in the water.
pub fn River.distance(self, at: Vec2) -> F32 {
  (slow, quick) = (at.y * 0.4 + @phase, at.y * 0.85 + @phase * 2)
  middle = 12 + sin(slow) * 1.2 + sin(quick) * 0.45
  slope = cos(slow) * 1.2 * 0.4 + cos(quick) * 0.45 * 0.85
  (at.x - middle).abs() / sqrt(1 + slope * slope) - half_width
}

pub fn River.leaves_room_at(self, junction: Junction) -> Bool {
  @distance(place_of(junction)) > building_room
}
