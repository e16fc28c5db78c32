// Sends each child to a school, and times that school's routes to beat its bell.
import ./atlas { Atlas }
import ./grid { Junction }
import ./routes { Rider, Route, are_bound_for, entries, is_sound, seats_on }
import ./town { Child, School, Town, minute }

// Every bus is at school at least this long before the bell.
pub const bell_margin = 5 * minute

// A school's buses pull up one after another, over a few minutes.
const arrival_gap = 30
const arrival_slots = 10

// A route that's driven to a school's `site`, beginning at the time of day `start`.
pub data Run { school: Size, site: Junction, route: Route, start: Int }

pub fn Run.first_stop(self) -> Junction { @route.pickups[0].rider.home }

pub fn Run.arrival(self) -> Int { @start + @route.seconds }

// The nearest school by road that teaches children of this age, if a road leads to any.
pub fn school_for(child: Child, schools: [School], atlas: Atlas) -> Size? {
  claim (result is none) == every school in schools { drive_to(school, child, atlas) is none }
  claim if result is some(chosen) {
    chosen < schools.size
      and drive_to(schools[chosen], child, atlas) is some(shortest)
      and every school in schools {
        if drive_to(school, child, atlas) is some(drive) { shortest <= drive }
      }
  }

  var nearest: Size? = none, shortest = 0
  for number, school in schools {
    invariant if nearest is some(chosen) {
      chosen < number and drive_to(schools[chosen], child, atlas) == shortest
    }

    invariant every other in schools[..number] {
      if drive_to(other, child, atlas) is some(drive) { nearest is not none and shortest <= drive }
    }

    drive = drive_to(school, child, atlas) else continue
    if nearest is none or drive < shortest { (nearest, shortest) = (number, drive) }
  }

  nearest
}

pub fn drive_to(school: School, child: Child, atlas: Atlas) -> Int? {
  if school.level == child.level { atlas.drive(child.home, school.site) } else { none }
}

pub spec fn seats_for(runs: [Run], child: Int) -> Int {
  runs.sum(run => seats_on(run.route, child))
}

// The run can be driven, comes shortly before its school's bell, and fetches that school's own
// children from their own homes.
pub spec fn serves(run: Run, town: Town, atlas: Atlas) -> Bool {
  town.schools.get(run.school) is some(school)
    and run.site == school.site
    and run.start + run.route.seconds <= school.bell - bell_margin
    and run.start + run.route.seconds > school.bell - bell_margin - arrival_slots * arrival_gap
    and is_sound(run.route, atlas, school.site, town.ride_limit * minute)
    and every pickup in run.route.pickups { attends(pickup.rider, run.school, town, atlas) }
}

pub spec fn attends(rider: Rider, school: Int, town: Town, atlas: Atlas) -> Bool {
  town.children.get(rider.child) is some(child)
    and rider.home == child.home
    and school_for(child, town.schools, atlas) is some(chosen)
    and chosen == school
}

// All of the morning's runs, a school at a time.
pub fn lay_out(town: Town, atlas: Atlas) -> List<Run> {
  claim never panics
  claim every run in result { serves(run, town, atlas) }
  claim every number, child in town.children {
    seats_for(result, number) == Int(school_for(child, town.schools, atlas) is not none)
  }

  var runs = List<Run>()
  for school in 0..town.schools.size {
    invariant every number, child in town.children {
      seats_for(runs, number)
        == Int(school_for(child, town.schools, atlas) is some(chosen) and chosen < school)
    }

    runs.append(runs_to(school, town, atlas))
  }

  runs
}

fn runs_to(school: Size, town: Town, atlas: Atlas) -> List<Run> {
  proved require school < town.schools.size
  claim every run in result { serves(run, town, atlas) }
  claim every number, child in town.children {
    seats_for(result, number) == Int(school_for(child, town.schools, atlas) == school)
  }

  (site, bell) = (town.schools[school].site, town.schools[school].bell)
  grouped = routes.group(riders_to(school, town, atlas), atlas, site, town.ride_limit * minute)
  var runs = List<Run>()
  for place, route in grouped {
    invariant every number in 0..town.children.size {
      seats_for(runs, number) == grouped[..place].sum(done => seats_on(done, number))
    }

    arrival = bell - bell_margin - place % arrival_slots * arrival_gap
    runs.push(Run { school, site, route, start: arrival - route.seconds })
  }

  runs
}

fn riders_to(school: Size, town: Town, atlas: Atlas) -> List<Rider> {
  proved require school < town.schools.size
  claim are_bound_for(result, atlas, town.schools[school].site)
  claim every rider in result { attends(rider, school, town, atlas) }
  claim every number, child in town.children {
    entries(result, number) == Int(school_for(child, town.schools, atlas) == school)
  }

  var riders = List<Rider>()
  for place, child in town.children {
    invariant every number, other in town.children {
      entries(riders, number)
        == Int(number < place and school_for(other, town.schools, atlas) == school)
    }

    direct = drive_to(town.schools[school], child, atlas) else continue
    if school_for(child, town.schools, atlas) == school {
      riders.push(Rider { child: place, home: child.home, direct })
    }
  }

  riders
}
