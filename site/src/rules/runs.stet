// Sends each child to a school, and times that school's routes to beat its bell.
import ./atlas { Atlas }
import ./grid { Junction }
import ./routes { Rider, Route, are_bound_for, entries, is_sound, seats_on }
import ./town { Child, School, Town, minute }

// Every bus is at school at least this long before the bell.
pub const bell_margin = 5 * minute

// A school's buses pull up one after another, over a few minutes.
const arrival_gap = 30
const arrival_slots = 10

// A route that's driven to a school's `site`, beginning at the time of day `start`.
pub data Run { school: Size, site: Junction, route: Route, start: Int }

pub fn Run.first_stop(self) -> Junction { @route.pickups[0].rider.home }

pub fn Run.arrival(self) -> Int { @start + @route.seconds }

// The same runs in the same order, each that many seconds later.
pub spec fn are_delayed(runs: [Run], others: [Run], seconds: Int) -> Bool {
  runs.size == others.size and every number, run in runs {
    identical(run, Run { ..others[number], start: run.start })
      and run.start == others[number].start + seconds
  }
}

// The nearest school by road that teaches children of this age, if a road leads to any. In a tie
// it's the older one.
pub fn school_for(child: Child, schools: [School], atlas: Atlas) -> Size? {
  claim never panics
  claim terminates
  claim (result is none) == every school in schools { drive_to(school, child, atlas) is none }
  claim if result is some(chosen) {
    chosen < schools.size
      and drive_to(schools[chosen], child, atlas) is some(shortest)
      and every number, school in schools {
        if drive_to(school, child, atlas) is some(drive) {
          shortest < drive or (shortest == drive and chosen <= number)
        }
      }
  }

  var nearest: Size? = none, shortest = 0
  for number, school in schools {
    invariant if nearest is some(chosen) {
      chosen < number and drive_to(schools[chosen], child, atlas) == shortest
    }

    invariant every other in 0..number {
      if drive_to(schools[other], child, atlas) is some(drive) {
        nearest is some(chosen) and (shortest < drive or (shortest == drive and chosen <= other))
      }
    }

    drive = drive_to(school, child, atlas) else continue
    if nearest is none or drive < shortest { (nearest, shortest) = (number, drive) }
  }

  nearest
}

pub fn drive_to(school: School, child: Child, atlas: Atlas) -> Int? {
  if school.level == child.level { atlas.drive(child.home, school.site) } else { none }
}

pub spec fn seats_for(runs: [Run], child: Int) -> Int {
  runs.sum(run => seats_on(run.route, child))
}

// The run can be driven, comes shortly before its school's bell, and fetches that school's own
// children from their own homes.
pub spec fn serves(run: Run, town: Town, atlas: Atlas) -> Bool {
  town.schools.get(run.school) is some(school)
    and run.site == school.site
    and run.start + run.route.seconds <= school.bell - bell_margin
    and run.start + run.route.seconds > school.bell - bell_margin - arrival_slots * arrival_gap
    and is_sound(run.route, atlas, school.site, town.ride_limit * minute)
    and every pickup in run.route.pickups { attends(pickup.rider, run.school, town, atlas) }
}

pub spec fn attends(rider: Rider, school: Int, town: Town, atlas: Atlas) -> Bool {
  town.children.get(rider.child) is some(child)
    and rider.home == child.home
    and school_for(child, town.schools, atlas) is some(chosen)
    and chosen == school
}

// Whether this is one of the runs that `lay_out` makes: a route to its school, timed by its place
// among them.
pub spec fn is_laid_out(run: Run, town: Town, atlas: Atlas) -> Bool {
  town.schools.get(run.school) is some(school)
    and run.site == school.site
    and any place, route in routes_to(run.school, town, atlas) {
      identical(run.route, route) and run.start + route.seconds == school.bell - lead(place)
    }
}

// Where a run comes in `lay_out`'s list: by its school, and then by its place among that school's.
// That settles the order of runs which start together, and bells have no part in it.
pub spec fn rank(run: Run, town: Town, atlas: Atlas) -> (Int, Int) {
  if run.school >= town.schools.size { return (run.school, 0) }
  (run.school, routes_to(run.school, town, atlas).find(run.route) else 0)
}

// The order of a plan's runs.
pub spec fn goes_first(run: Run, other: Run, town: Town, atlas: Atlas) -> Bool {
  run.start < other.start
    or (run.start == other.start and rank(run, town, atlas) < rank(other, town, atlas))
}

pub spec fn are_ranked(runs: [Run], town: Town, atlas: Atlas) -> Bool {
  every later, run in runs {
    every earlier in 0..later { rank(runs[earlier], town, atlas) < rank(run, town, atlas) }
  }
}

// How long before the bell a school's bus pulls up.
fn lead(place: Size) -> Int { bell_margin + place % arrival_slots * arrival_gap }

// All of the morning's runs, a school at a time.
pub fn lay_out(town: Town, atlas: Atlas) -> List<Run> {
  claim never panics
  claim every run: Run { result.has(run) == is_laid_out(run, town, atlas) }
  claim are_ranked(result, town, atlas)
  claim every run in result { serves(run, town, atlas) }
  claim every number, child in town.children {
    seats_for(result, number) == Int(school_for(child, town.schools, atlas) is not none)
  }

  var runs = List<Run>()
  for school in 0..town.schools.size {
    invariant are_ranked(runs, town, atlas) and every run in runs { run.school < school }
    invariant every number, child in town.children {
      seats_for(runs, number)
        == Int(school_for(child, town.schools, atlas) is some(chosen) and chosen < school)
    }

    runs.append(runs_to(school, town, atlas))
  }

  runs
}

fn runs_to(school: Size, town: Town, atlas: Atlas) -> List<Run> {
  proved require school < town.schools.size
  claim every run: Run {
    result.has(run) == (run.school == school and is_laid_out(run, town, atlas))
  }

  claim every place, run in result { rank(run, town, atlas) == (school, place) }
  claim every run in result { serves(run, town, atlas) }
  claim every number, child in town.children {
    seats_for(result, number) == Int(school_for(child, town.schools, atlas) == school)
  }

  (site, bell) = (town.schools[school].site, town.schools[school].bell)
  grouped = routes_to(school, town, atlas)

  // If a route were listed twice, its first child would have two seats.
  prove every place, route in grouped { grouped.find(route) == place } by {
    child = route.pickups[0].rider.child
    prove seats_on(route, child) >= 1 and grouped.sum(other => seats_on(other, child)) <= 1
  }

  var runs = List<Run>()
  for place, route in grouped {
    invariant runs.size == place and every done, run in runs {
      identical(run, Run { school, site, route: grouped[done], start: run.start })
        and run.start + run.route.seconds == bell - lead(done)
    }

    invariant every number in 0..town.children.size {
      seats_for(runs, number) == grouped[..place].sum(done => seats_on(done, number))
    }

    runs.push(Run { school, site, route, start: bell - lead(place) - route.seconds })
  }

  runs
}

fn routes_to(school: Size, town: Town, atlas: Atlas) -> List<Route> {
  proved require school < town.schools.size
  claim never panics
  claim terminates

  routes.group(
    riders_to(school, town, atlas),
    atlas,
    town.schools[school].site,
    town.ride_limit * minute,
  )
}

spec fn is_rider_to(rider: Rider, school: Size, town: Town, atlas: Atlas) -> Bool {
  attends(rider, school, town, atlas)
    and town.schools.get(school) is some(it)
    and atlas.drive(rider.home, it.site) == rider.direct
}

fn riders_to(school: Size, town: Town, atlas: Atlas) -> List<Rider> {
  proved require school < town.schools.size
  claim every rider: Rider { result.has(rider) == is_rider_to(rider, school, town, atlas) }
  claim result.strictly_sorted((a, b) => a.child < b.child)
  claim are_bound_for(result, atlas, town.schools[school].site)
  claim every rider in result { attends(rider, school, town, atlas) }
  claim every number, child in town.children {
    entries(result, number) == Int(school_for(child, town.schools, atlas) == school)
  }

  var riders = List<Rider>()
  for place, child in town.children {
    invariant every rider: Rider {
      riders.has(rider) == (rider.child < place and is_rider_to(rider, school, town, atlas))
    }

    invariant every number, other in town.children {
      entries(riders, number)
        == Int(number < place and school_for(other, town.schools, atlas) == school)
    }

    direct = drive_to(town.schools[school], child, atlas) else continue
    if school_for(child, town.schools, atlas) == school {
      riders.push(Rider { child: place, home: child.home, direct })
    }
  }

  riders
}

// Other bells give the same routes, each moved in time by just as much as its own school's bell.
pub proof fn runs_slide_with_bells(run: Run, slid: Run, town: Town, retimed: Town, atlas: Atlas) {
  require retimed.has_same_map(town) and run.school < town.schools.size
  require identical(slid, Run { ..run, start: slid.start })
  require slid.start - retimed.schools[run.school].bell == run.start - town.schools[run.school].bell
  claim is_laid_out(slid, retimed, atlas) == is_laid_out(run, town, atlas)
  claim rank(slid, retimed, atlas) == rank(run, town, atlas)

  routes_ignore_bells(run.school, town, retimed, atlas)
}

proof fn routes_ignore_bells(school: Size, town: Town, retimed: Town, atlas: Atlas) {
  require retimed.has_same_map(town) and school < town.schools.size
  claim identical(routes_to(school, retimed, atlas), routes_to(school, town, atlas))

  prove every child: Child {
    school_for(child, retimed.schools, atlas) == school_for(child, town.schools, atlas)
  }

  same_members_sorted(
    riders_to(school, retimed, atlas),
    riders_to(school, town, atlas),
    (a, b) => a.child < b.child,
  )
}
