// Placing schools and homes.
import ./atlas { Atlas, knows_where_roads_lead, ways_join_up }
import ./grid { Junction, blocks_apart }
import ./town { Child, Level, School, Town, eight_o_clock, lots_per_junction }

pub table Refusal  | reason: Str {
  in_the_river     | "That's too near the river to build on."
  taken            | "A school or the depot is there already."
  too_many_schools | "The town has all the schools that it can run."
  nowhere_to_move  | "The families who live there have nowhere to move to."
}

// Whether a junction is on dry land, and has no school or depot.
spec fn is_open(town: Town, site: Junction) -> Bool {
  town.river.leaves_room_at(site)
    and site != town.depot
    and every school in town.schools { school.site != site }
}

spec fn is_lived_at(town: Town, site: Junction) -> Bool {
  any child in town.children { child.home == site }
}

spec fn is_vacant(town: Town, site: Junction) -> Bool {
  is_open(town, site) and not is_lived_at(town, site)
}

// The harm that building must never do is to put one thing on another, or in the river. Two schools
// can't share a name either, since the page tells them apart by it.
spec fn is_tidy(town: Town) -> Bool {
  every number, child in town.children {
    is_open(town, child.home) and every other in 0..number {
      town.children[other].home != child.home or town.children[other].lot != child.lot
    }
  }
    and every number, school in town.schools {
      town.river.leaves_room_at(school.site)
        and school.site != town.depot
        and every other in 0..number {
          town.schools[other].site != school.site and town.schools[other].name != school.name
        }
    }
}

// Why nothing can be built at this junction, if there's a reason.
pub fn obstacle(town: Town, site: Junction) -> Refusal? {
  claim (result is none) == is_open(town, site)

  if not town.river.leaves_room_at(site) { return :in_the_river }
  if site == town.depot or town.schools.any(school => school.site == site) { return :taken }
  none
}

// Building a school may move a family, but it never loses a child or changes one's age.
spec fn are_the_same_children(before: [Child], after: [Child]) -> Bool {
  after.size == before.size and every number, child in after { child.level == before[number].level }
}

// `after` is the town's children once `site` has been cleared. Those who lived there have moved
// together to the best vacant junction, each to the same lot, and nobody else has moved.
spec fn are_rehoused(town: Town, site: Junction, after: [Child]) -> Bool {
  after.size == town.children.size and every number, child in town.children {
    if child.home == site {
      after[number] == Child { ..child, home: after[number].home }
        and is_best_home(town, site, after[number].home)
        and every other, neighbor in town.children {
          if neighbor.home == site { after[other].home == after[number].home }
        }
    } else {
      after[number] == child
    }
  }
}

// Best is a junction that the roads join to the site, and next is one on any road. Of two that are
// alike in that, the nearer is better.
spec fn is_best_home(town: Town, site: Junction, home: Junction) -> Bool {
  is_vacant(town, home) and every other: Junction {
    if is_vacant(town, other) {
      if town.roads.lead(other, site) != town.roads.lead(home, site) {
        town.roads.lead(home, site)
      } else if town.roads.reaches(other) != town.roads.reaches(home) {
        town.roads.reaches(home)
      } else {
        blocks_apart(home, site) <= blocks_apart(other, site)
      }
    }
  }
}

spec fn can_be_cleared(town: Town, site: Junction) -> Bool {
  not is_lived_at(town, site) or any home: Junction { is_vacant(town, home) }
}

// These are the children who have a seat, as `nobody_is_left_behind` in plan.stet says.
spec fn has_seat(town: Town, child: Child) -> Bool {
  any school in town.schools {
    school.level == child.level and town.roads.lead(child.home, school.site)
  }
}

// Whether the roads lead from `site` to an empty corner.
spec fn has_room_near(town: Town, site: Junction) -> Bool {
  any home: Junction { is_vacant(town, home) and town.roads.lead(home, site) }
}

// The harm in moving a family is that a child who had a seat is left without one.
spec fn keeps_seat(before: Town, after: Town, child: Int) -> Bool {
  before.children.get(child) is some(was)
    and after.children.get(child) is some(now)
    and if has_seat(before, was) { has_seat(after, now) }
}

pub fn with_new_school(town: Town, level: Level, site: Junction) -> Town {
  claim succeeds
    == (town.spare_name() is not none and is_open(town, site) and can_be_cleared(town, site))
  claim if succeeds { are_the_same_children(town.children, result.children) }
  claim if succeeds { are_rehoused(town, site, result.children) }
  claim if succeeds {
    every number, child in town.children {
      if child.home != site or has_room_near(Town { ..town, schools: result.schools }, site) {
        keeps_seat(town, result, number)
      }
    }
  }

  claim if succeeds and is_tidy(town) { is_tidy(result) }
  claim if succeeds {
    town.spare_name() is some(name)
      and result.schools == town.schools + [School { name, level, site, bell: 8 * 3600 }]
      and identical(result, Town { ..town, schools: result.schools, children: result.children })
  }

  name = town.spare_name() else fail Refusal.too_many_schools
  if obstacle(town, site) is some(refusal) { fail refusal }
  var built = town
  built.schools.push(School { name, level, site, bell: eight_o_clock })
  built.children = rehoused(built, site)
  built
}

pub fn with_school_moved(town: Town, school: Size, site: Junction) -> Town {
  require school < town.schools.size
  spec stays = town.schools[school].site == site
  claim if succeeds { stays or is_open(town, site) }
  claim if stays or (is_open(town, site) and can_be_cleared(town, site)) { succeeds }
  claim if succeeds { are_the_same_children(town.children, result.children) }
  claim if succeeds and stays { identical(result, town) }
  claim if succeeds and not stays {
    are_rehoused(Town { ..town, schools: result.schools }, site, result.children)
  }

  // Others may lose their seats as the school leaves them, but not those who make way for it.
  claim if succeeds and has_room_near(Town { ..town, schools: result.schools }, site) {
    every number, child in town.children {
      if child.home == site { keeps_seat(town, result, number) }
    }
  }

  claim if succeeds and is_tidy(town) { is_tidy(result) }
  claim if succeeds {
    identical(result, Town { ..town, schools: result.schools, children: result.children })
      and result.schools.size == town.schools.size
      and every number, before in town.schools {
        result.schools[number] == if number == school { School { ..before, site } } else { before }
      }
  }

  if town.schools[school].site == site { return town }
  if obstacle(town, site) is some(refusal) { fail refusal }
  var built = town
  built.schools[school].site = site
  built.children = rehoused(built, site)
  built
}

// The families on a school's site move to the nearest empty junction. They stay on their own roads
// if there's room, so that they can still reach every school that they could before.
fn rehoused(town: Town, site: Junction) -> List<Child> {
  claim succeeds == can_be_cleared(town, site)
  claim if succeeds { are_the_same_children(town.children, result) }
  claim if succeeds { are_rehoused(town, site, result) }
  claim if succeeds and has_room_near(town, site) {
    every number, child in town.children {
      if has_seat(town, child) { has_seat(town, result[number]) }
    }
  }

  homes = Set.of(town.children.map(child => child.home))
  if not homes.has(site) { return town.children }
  vacant = grid.all_junctions().filter(it => not homes.has(it) and obstacle(town, it) is none)
  atlas = Atlas(town.roads)
  home = vacant.min_by(
    it => (atlas.drive(it, site) is none, not town.roads.reaches(it), blocks_apart(it, site))
  ) else fail Refusal.nowhere_to_move

  // No vacant junction has been overlooked, so the best on the list is the best that there is.
  prove every other: Junction { vacant.has(other) == is_vacant(town, other) }
  proof knows_where_roads_lead(atlas, site)
  prove is_best_home(town, site, home)

  // From the new home, a bus can drive back to the site, and on to wherever it could from there.
  prove every to: Junction {
    if has_room_near(town, site) and town.roads.lead(site, to) { town.roads.lead(home, to) }
  } by {
    knows_where_roads_lead(atlas, to)
    ways_join_up(atlas, home, site, to)
  }

  town.children.map(child => if child.home == site { Child { ..child, home } } else { child })
}

// Moves a child into each empty lot at a junction. The ages take turns.
pub fn with_homes(town: Town, home: Junction) -> Town {
  claim succeeds == is_open(town, home)
  claim if succeeds and is_tidy(town) { is_tidy(result) }
  claim if succeeds {
    identical(result, Town { ..town, children: result.children })
      and result.children.size >= town.children.size
      and result.children[..town.children.size] == town.children
      and every child in result.children[town.children.size..] { child.home == home }
      and every lot in 0..4 {
        any child in result.children { child.home == home and child.lot == lot }
      }
  }

  if obstacle(town, home) is some(refusal) { fail refusal }
  var built = copy town
  for lot in 0..lots_per_junction {
    if built.children.any(child => child.home == home and child.lot == lot) { continue }
    built.children.push(Child { home, lot, level: Level.all[built.children.size % Level.all.size] })
  }

  built
}
