// All that the GPU needs to draw one plan. It's made again whenever the plan changes, and the
// shaders animate it from the time of day alone.
import gpu { Buffer }
import shading { vec2 }
import ../rules/commutes
import ../rules/plan { Plan }
import ./houses { House }
import ./land { Land }
import ./lighting { Shadow, Lamp }
import ./streets { Crossing }
import ./trees { Tree }

pub data Scenery {
  land: Land,
  crossings: Buffer<Crossing>,
  lamps: Buffer<Lamp>,
  houses: Buffer<House>,
  trees: Buffer<Tree>,
  shadows: Buffer<Shadow>,
}

pub fn Scenery.new(plan: Plan) -> Scenery {
  town = plan.town
  land = Land { river: town.river }
  homes = houses.all(town.children, commutes.of(plan), land)
  woods = trees.all(town, land)
  shadows = homes.map(house => Shadow { at: house.at + vec2(0, 0.04), radius: 0.11 })
    + woods.map(tree => Shadow { at: tree.at + vec2(0, 0.04), radius: tree.radius })
  Scenery {
    land,
    crossings: Buffer.of(streets.crossings(town.roads)),
    lamps: Buffer.of(lighting.lamps(town.roads, land)),
    houses: Buffer.of(homes),
    trees: Buffer.of(woods),
    shadows: Buffer.of(shadows),
  }
}
