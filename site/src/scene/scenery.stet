// All that the GPU needs to draw one plan. It's made again whenever the plan changes, and the
// shaders animate it from the time of day alone.
import gpu { Buffer }
import shading { Vec2, vec2 }
import ../rules/commutes
import ../rules/grid { place_of }
import ../rules/plan { Plan }
import ../rules/summary { Summary }
import ./buses { Bus }
import ./children { Walker }
import ./depot { Depot }
import ./houses { House }
import ./journeys { Journey }
import ./land { Land }
import ./lighting { Lamp, Shadow }
import ./schools { Peal, Schoolhouse }
import ./streets { Crossing }
import ./trails { Piece }
import ./trees { Tree }

pub data Scenery {
  plan: Plan,
  land: Land,
  depot: Depot,
  journeys: List<Journey>,
  spare_count: Size,
  trails: Buffer<Piece>,
  crossings: Buffer<Crossing>,
  lamps: Buffer<Lamp>,
  houses: Buffer<House>,
  trees: Buffer<Tree>,
  schools: Buffer<Schoolhouse>,
  peals: Buffer<Peal>,
  children: Buffer<Walker>,
  shadows: Buffer<Shadow>,
}

pub fn Scenery.new(plan: Plan) -> Scenery {
  town = plan.town
  land = Land.of(town)
  mornings = commutes.of(plan)
  homes = houses.all(town.children, mornings, land)
  schoolhouses = town.schools.map(school => Schoolhouse.of(school, land)).sorted_by(it => it.at.y)
  spare_count = Summary.of(plan).spare_buses()
  depot = Depot {
    gate: place_of(town.depot),
    working_count: F32(plan.duties.size),
    spare_count: F32(spare_count),
  }

  journeys = List.filled_by(plan.duties.size, bus => Journey(plan, bus, depot))
  var pieces = List<Piece>()
  for bus, journey in journeys { pieces.append(trails.pieces_of(journey, bus, land)) }
  woods = trees.all(town, depot, land)
  shadows = homes.map(house => Shadow { at: house.at + vec2(0, 0.04), radius: 0.11 })
    + woods.map(tree => Shadow { at: tree.at + vec2(0, 0.04), radius: tree.radius })
  Scenery {
    plan,
    land,
    depot,
    spare_count,
    trails: Buffer.of(pieces),
    journeys,
    crossings: Buffer.of(streets.crossings(town.roads)),
    lamps: Buffer.of(lighting.lamps(town.roads, land)),
    houses: Buffer.of(homes),
    trees: Buffer.of(woods),
    peals: Buffer.of(schoolhouses.map(school => Peal { school })),
    schools: Buffer.of(schoolhouses),
    children: Buffer.of(children.all(town, mornings, land)),
    shadows: Buffer.of(shadows),
  }
}

pub fn Scenery.buses_at(self, time: F32) -> List<Bus> {
  @journeys.map(journey => Bus.on_journey(journey, time, @plan, @land))
}

pub fn Scenery.bus_at(self, bus: Size, time: F32) -> Bus {
  Bus.on_journey(@journeys[bus], time, @plan, @land)
}

// The working bus that's at this place on the map, or near enough to have been meant.
pub fn Scenery.bus_near(self, on_map: Vec2, time: F32) -> Size? {
  distances = List.filled_by(@journeys.size, bus => (@bus_at(bus, time).at - on_map).length())
  nearest = try distances.min()
  if nearest < 0.35 { distances.find(nearest) } else { none }
}
