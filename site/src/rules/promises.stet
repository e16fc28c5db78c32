// The README's rules, in its own numbers. Plan's claims share their constants with the planner, and
// measure with its atlas. These write each number out and count blocks along the roads, so changing
// a constant breaks one of them. A change that's meant has to be made here and in the README too.
part of plan

import ./roads { Roads }
import ./routes { Pickup }

// Whether some way along the roads takes no longer than this, at 45 seconds a block.
pub spec fn is_within(roads: Roads, from: Junction, to: Junction, seconds: Int) -> Bool {
  any way: List<Junction> {
    roads.is_way(way, from, to) and (way.size - 1) * 45 <= seconds
  }
}

// A run ends at its school five to ten minutes before the bell, with 1 to 20 children.
pub proof fn a_run_is_in_time_and_not_crowded(plan: Plan, run: Run) {
  require plan.runs.has(run)
  claim plan.town.schools.get(run.school) is some(school)
    and run.site == school.site
    and school.bell - 10 * 60 < run.start + run.route.seconds <= school.bell - 5 * 60
  claim 1 <= run.route.pickups.size <= 20
}

// Even if the only road winds through the whole town, no run starts before two in the morning.
pub proof fn no_run_starts_before_two(plan: Plan, run: Run) {
  require plan.runs.has(run)
  claim run.start >= 2 * 3600
}

// Nobody rides longer than the limit if there's a way to school that's within it. Otherwise they
// ride at most five minutes longer than the shortest way takes.
pub proof fn no_ride_is_too_long(plan: Plan, run: Run, pickup: Pickup, direct: Int) {
  require plan.runs.has(run) and run.route.pickups.has(pickup)
  require is_within(plan.town.roads, pickup.rider.home, run.site, direct)

  spec limit = plan.town.ride_limit * 60
  claim run.route.seconds - pickup.at <= if direct <= limit { limit } else { direct + 5 * 60 }

  atlas_is_exact(plan.atlas, pickup.rider.home, run.site, direct)
}

// A child is fetched from their own corner.
pub proof fn a_stop_is_at_home(plan: Plan, run: Run, pickup: Pickup) {
  require plan.runs.has(run) and run.route.pickups.has(pickup)
  claim plan.town.children.get(pickup.rider.child) is some(child)
    and child.home == pickup.rider.home
}

// Each child has 12 seconds to board, and then there's time to drive to the next stop or the
// school.
pub proof fn a_run_can_be_driven(plan: Plan, run: Run, place: Size) {
  require plan.runs.has(run) and place < run.route.pickups.size

  spec here = run.route.pickups[place]
  claim run.route.pickups[0].at >= 12
  claim if run.route.pickups.get(place + 1) is some(next) {
    is_within(plan.town.roads, here.rider.home, next.rider.home, next.at - 12 - here.at)
  } else {
    is_within(plan.town.roads, here.rider.home, run.site, run.route.seconds - here.at)
  }

  if run.route.pickups.get(place + 1) is some(next) {
    atlas_is_exact(plan.atlas, here.rider.home, next.rider.home, next.at - 12 - here.at)
  } else {
    atlas_is_exact(plan.atlas, here.rider.home, run.site, run.route.seconds - here.at)
  }
}

// No school for a child's age is nearer by road than the one that their run goes to.
pub proof fn no_school_is_nearer(plan: Plan, run: Run, pickup: Pickup, other: Size, seconds: Int) {
  require plan.runs.has(run) and run.route.pickups.has(pickup)
  require other < plan.town.schools.size and run.school < plan.town.schools.size
  require plan.town.schools[other].level == plan.town.schools[run.school].level
  require is_within(plan.town.roads, pickup.rider.home, plan.town.schools[other].site, seconds)
  claim is_within(plan.town.roads, pickup.rider.home, run.site, seconds)

  atlas_is_exact(plan.atlas, pickup.rider.home, plan.town.schools[other].site, seconds)
  atlas_is_exact(plan.atlas, pickup.rider.home, run.site, seconds)
}

// One run may follow another just when a bus has two minutes to unload, and then time to drive.
// Plan's claims that the fleet can do its work, and that no smaller one could, both rest on this.
pub proof fn a_bus_goes_on_just_when_it_has_time(plan: Plan, first: Run, second: Run) {
  require not second.route.pickups.is_empty()

  spec spare = second.start - (first.start + first.route.seconds) - 2 * 60
  spec stop = second.route.pickups[0].rider.home
  claim chains.can_follow(first, second, plan.atlas)
    == is_within(plan.town.roads, first.site, stop, spare)

  atlas_is_exact(plan.atlas, first.site, stop, spare)
}

// However the roads run, no bus is expected to cover a block of the map in less than 45 seconds.
pub proof fn no_way_is_a_shortcut(roads: Roads, way: [Junction], from: Junction, to: Junction) {
  require roads.is_way(way, from, to)
  claim way.size - 1 >= grid.blocks_apart(from, to)
  decreases way.size

  if way.size > 1 { no_way_is_a_shortcut(roads, way[1..], way[1], to) }
}

proof fn atlas_is_exact(atlas: Atlas, from: Junction, to: Junction, seconds: Int) {
  claim is_within(atlas.roads, from, to, seconds)
    == (atlas.drive(from, to) is some(drive) and drive <= seconds)

  prove every way: List<Junction> {
    if atlas.roads.is_way(way, from, to) {
      atlas.drive(from, to) is some(drive) and drive <= (way.size - 1) * 45
    }
  } by {
    no_way_is_quicker(atlas, way, from, to)
  }

  if atlas.way(from, to) is some(way) {
    prove atlas.roads.is_way(way, from, to) and atlas.drive(from, to) == some((way.size - 1) * 45)
  }
}
