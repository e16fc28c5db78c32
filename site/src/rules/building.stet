// Placing schools and homes.
import ./grid { Junction, blocks_apart }
import ./town { Child, Level, School, Town, eight_o_clock, lots_per_junction }

pub table Refusal  | reason: Str {
  in_the_river     | "That's too near the river to build on."
  taken            | "A school or the depot is there already."
  too_many_schools | "The town has all the schools that it can run."
  nowhere_to_move  | "The families who live there have nowhere to move to."
}

// Why nothing can be built at this junction, if there's a reason.
pub fn obstacle(town: Town, site: Junction) -> Refusal? {
  if not town.river.leaves_room_at(site) { return :in_the_river }
  if site == town.depot or town.schools.any(school => school.site == site) { return :taken }
  none
}

// Building a school may move a family, but it never loses a child or changes one's age.
spec fn are_the_same_children(before: [Child], after: [Child]) -> Bool {
  after.size == before.size and every number, child in after { child.level == before[number].level }
}

pub fn with_new_school(town: Town, level: Level, site: Junction) -> Town {
  claim if succeeds { are_the_same_children(town.children, result.children) }

  name = town.spare_name() else fail Refusal.too_many_schools
  if obstacle(town, site) is some(refusal) { fail refusal }
  var built = town
  built.schools.push(School { name, level, site, bell: eight_o_clock })
  built.children = rehoused(built, site)
  built
}

pub fn with_school_moved(town: Town, school: Size, site: Junction) -> Town {
  claim if succeeds { are_the_same_children(town.children, result.children) }

  if town.schools[school].site == site { return town }
  if obstacle(town, site) is some(refusal) { fail refusal }
  var built = town
  built.schools[school].site = site
  built.children = rehoused(built, site)
  built
}

// The families on a school's site move to the nearest empty junction, on a road if there's one.
fn rehoused(town: Town, site: Junction) -> List<Child> {
  claim if succeeds { are_the_same_children(town.children, result) }

  homes = Set.of(town.children.map(child => child.home))
  if not homes.has(site) { return town.children }
  vacant = grid.all_junctions().filter(it => not homes.has(it) and obstacle(town, it) is none)
  home = vacant.min_by(it => (not town.roads.reaches(it), blocks_apart(it, site)))
    else fail Refusal.nowhere_to_move
  town.children.map(child => if child.home == site { Child { ..child, home } } else { child })
}

// Moves a child into each empty lot at a junction. The ages take turns.
pub fn with_homes(town: Town, home: Junction) -> Town {
  if obstacle(town, home) is some(refusal) { fail refusal }
  var built = town
  for lot in 0..lots_per_junction {
    if built.children.any(child => child.home == home and child.lot == lot) { continue }
    built.children.push(Child { home, lot, level: Level.all[built.children.size % Level.all.size] })
  }

  built
}
