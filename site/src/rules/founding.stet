// Makes up a town from a seed: a few neighborhoods on both banks, the roads between them, six
// schools, and one hamlet that's still waiting for its road.
import random { Rng }
import shading { Vec2, vec2 }
import ./grid { Junction, blocks_apart, nearest_junction, place_of }
import ./paving
import ./river { River }
import ./town { Bell, Child, Level, School, Town, eight_o_clock, lots_per_junction, minute }

// Most of a neighborhood's children are of one `level`, since its families moved in together.
data Neighborhood { center: Vec2, radius: F32, level: Level, has_school: Bool }

const sketch: List<Neighborhood> = [
  Neighborhood { center: vec2(7.5, 6.5), radius: 2.6, level: :high, has_school: true },
  Neighborhood { center: vec2(3.5, 11), radius: 2.7, level: :middle, has_school: true },
  Neighborhood { center: vec2(16.5, 3), radius: 2.6, level: :middle, has_school: true },
  Neighborhood { center: vec2(3.5, 2.5), radius: 2.7, level: :elementary, has_school: true },
  Neighborhood { center: vec2(19, 7.5), radius: 2.4, level: :elementary, has_school: true },
  Neighborhood { center: vec2(16.5, 11.5), radius: 2.3, level: :high, has_school: false },
  Neighborhood { center: vec2(8.5, 11.5), radius: 1.9, level: :elementary, has_school: true },
  Neighborhood { center: vec2(8.5, 1.5), radius: 1.7, level: :high, has_school: false },
]

// The pairs of neighborhoods that a main road joins.
const main_roads = [
  (0, 1), (0, 3), (0, 4), (0, 6), (0, 7), (1, 6), (2, 4), (2, 7), (3, 7), (4, 5), (5, 6),
]

const depot: Junction = 7 * grid.columns

// The hamlet is in the north-east corner.
pub const hamlet: [Junction; 2] = [grid.columns - 1, 2 * grid.columns - 1]

// The bells start out staggered, but not yet as well as they could be.
table usual_bell(level: Level) -> Bell {
  :high       => eight_o_clock - 30 * minute
  :middle     => eight_o_clock
  :elementary => eight_o_clock + 35 * minute
}

pub fn found(seed: Int) -> Town {
  var rng = random.new(seed)
  var town = Town { river: River { phase: F32(rng.float() * 6.28) }, depot }
  neighborhoods = sketch.map(it => Neighborhood { ..it, center: it.center + jitter(edit rng) })
  centers = neighborhoods.map(it => dry_junction_near(it.center, town.river))
  for number, neighborhood in neighborhoods {
    if not neighborhood.has_school { continue }
    (name, level) = (town.spare_name() else break, neighborhood.level)
    town.schools.push(School { name, level, site: centers[number], bell: usual_bell(level) })
  }

  settled = settle(edit town, neighborhoods, edit rng)
  trips = main_roads.map(((a, b)) => (centers[a], centers[b])) + [(depot, centers[0])]
  town.roads = paving.pave(trips, settled, hamlet, town.river, edit rng)
  add_hamlet(edit town)
  town
}

fn jitter(edit rng: Rng) -> Vec2 { vec2(F32(rng.float()), F32(rng.float())) * 1.6 - 0.8 }

fn dry_junction_near(at: Vec2, river: River) -> Junction {
  dry = grid.all_junctions().filter(junction => river.leaves_room_at(junction))
  dry.min_by(junction => (place_of(junction) - at).length()) else nearest_junction(at)
}

// Moves the families in, and returns the junctions that will need streets.
fn settle(edit town: Town, neighborhoods: [Neighborhood], edit rng: Rng) -> List<Junction> {
  var settled = List<Junction>()
  for home in grid.all_junctions() {
    nearest = neighborhoods.min_by(it => it.remoteness(home)) else break
    remoteness = F64(nearest.remoteness(home))
    if remoteness > 0.85 + rng.float() * 0.35 or not town.river.leaves_room_at(home) { continue }
    if home == depot or hamlet.any(other => blocks_apart(home, other) < 3) { continue }
    settled.push(home)
    if town.schools.any(school => school.site == home) { continue }
    for lot in 0..lots_per_junction {
      if not rng.chance(1.1 - remoteness * 0.35) { continue }
      level = if rng.chance(0.62) { nearest.level } else { Level.all[rng.below(3)] }
      town.children.push(Child { home, lot, level })
    }
  }

  settled
}

// This is 0.0 at the neighborhood's center, and 1.0 at its edge.
fn Neighborhood.remoteness(self, junction: Junction) -> F32 {
  (place_of(junction) - @center).length() / @radius
}

fn add_hamlet(edit town: Town) {
  town.roads.build(hamlet[0], hamlet[1])
  for home in hamlet {
    for lot, level in Level.all { town.children.push(Child { home, lot, level }) }
  }
}
