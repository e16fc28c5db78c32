// What's drawn at a place on the map, for the pointer to take hold of.
import math { tau }
import shading { Vec2, vec2 }
import ../rules/grid { Junction, nearest_junction, place_of }
import ../rules/town { Town, hour }
import ./houses { place_of_home }
import ./land { Land }
import ./schools { Schoolhouse, clock_offset }
import ./shapes

pub type Target = clock(school: Size) | school(Size) | house(child: Size) | road(Junction, Junction)

pub fn at(town: Town, on_map: Vec2) -> Target? {
  school_at(town, on_map) else return on_ground(town, on_map)
}

// The house or the road at this place, even if a school hides it.
pub fn on_ground(town: Town, on_map: Vec2) -> Target? {
  land = Land.of(town)
  house = town.children.find_where(child => (place_of_home(child, land) - on_map).length() < 0.17)
  if house is some(child) { :house(child) } else { road_at(town, land.to_grid(on_map)) }
}

// Schools are drawn from north to south, so where two overlap, the southern one is in front.
fn school_at(town: Town, on_map: Vec2) -> Target? {
  drawn = town.schools.map(school => Schoolhouse.of(school, Land.of(town)))
  in_front = try drawn
    .filter(it => min(it.to_clock(on_map), it.to_building(on_map)) < 0)
    .max_by(it => it.at.y)
  number = try drawn.find(in_front)
  if in_front.to_clock(on_map) < 0 { :clock(number) } else { :school(number) }
}

// Near a junction it's not clear which road is meant, so only a block's middle part counts.
fn road_at(town: Town, on_grid: Vec2) -> Target? {
  from = nearest_junction(on_grid)
  to = try town.roads.exits[from].first_where(exit => {
    start = place_of(from).mix(place_of(exit), 0.35)
    shapes.line(on_grid, start, place_of(exit)) < 0.17
  })

  :road(from, to)
}

// The town without the houses and roads that lie between two places on the map. A quick drag
// reports few places, so the ones in between are filled in.
pub fn erased(take town: Town, from: Vec2, to: Vec2) -> Town {
  steps = ((to - from).length() * 10).to_int_clamped(0, 400) + 1
  for step in 1..=steps {
    match on_ground(town, from.mix(to, F32(step) / F32(steps))) else continue {
      :house(child) => _ = town.children.remove(child)
      :road(a, b) => town.roads.remove(a, b)
      else => {}
    }
  }

  town
}

pub fn site_of(town: Town, school: Size) -> Vec2 {
  Land.of(town).to_map(place_of(town.schools[school].site))
}

pub fn clock_of(town: Town, school: Size) -> Vec2 { site_of(town, school) + clock_offset }

// The seconds that a minute hand is wound by, as it's dragged around `center`.
pub fn winding(center: Vec2, from: Vec2, to: Vec2) -> F32 {
  (before, after) = (from - center, to - center)

  // At the very middle, the least movement would spin it.
  if min(before.length(), after.length()) < 0.08 { return 0 }
  before.cross(after).atan2(before.dot(after)) / tau * F32(hour)
}

test "a quarter turn clockwise is a quarter of an hour later" {
  expect (winding(vec2(1, 1), vec2(1, 0), vec2(2, 1)) - 900).abs() < 0.1
  expect (winding(vec2(1, 1), vec2(1, 0), vec2(0, 1)) + 900).abs() < 0.1
}
