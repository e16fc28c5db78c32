// The plan for a town's morning. Its claims are the rules of this world, and since no other module
// can make or change a Plan, they hold of every one that the page shows.
import ./atlas { Atlas, no_way_is_quicker }
import ./chains { is_fleet_for }
import ./fleet { Duty }
import ./grid { Junction }
import ./runs { Run, is_laid_out, school_for, seats_for, serves }
import ./town { Town }

part promises

// `runs` are in the order that they start, and `duties` has one duty for each bus.
pub type Plan {
  pub readonly town: Town,
  pub readonly atlas: Atlas,
  pub readonly runs: List<Run>,
  pub readonly duties: List<Duty>,
}
  claim identical(@atlas.roads, @town.roads)
  // The atlas and the runs depend on nothing but the town.
  claim identical(@atlas, Atlas(@town.roads))
  claim every run: Run { @runs.has(run) == is_laid_out(run, @town, @atlas) }
  // So do the order of the runs, even in a tie, and which bus drives which.
  claim every later, run in @runs {
    every earlier in 0..later { runs.goes_first(@runs[earlier], run, @town, @atlas) }
  }
  claim chains.are_in_order(@runs) and identical(@duties, chains.chain(@runs, @atlas))
  // Each child who has a road to school has exactly one seat, and the others have none.
  claim every number, child in @town.children {
    seats_for(@runs, number) == Int(school_for(child, @town.schools, @atlas) is not none)
  }
  // Each run keeps to the seats and the ride limit, and beats the bell.
  claim every run in @runs { serves(run, @town, @atlas) }
  // Each run has one bus, and runs are chained only when there's time to drive between them.
  claim is_fleet_for(@duties, @runs, @atlas)
  claim every duty in @duties { not duty.is_empty() }
  // No smaller fleet could drive these runs.
  claim every rival: List<Duty> {
    if is_fleet_for(rival, @runs, @atlas) { @duties.size <= rival.size }
  }

pub fn Plan.new(take town: Town) -> Plan {
  claim identical(result.town, town)
  claim terminates

  // The search for links calls itself, at most once for each run. fleet.tests tries the deepest.
  claim never panics except ["deep recursion"]

  atlas = Atlas(town.roads)
  runs = runs.lay_out(town, atlas).sorted_by(run => run.start)
  duties = chains.chain(runs, atlas)
  Plan { town, atlas, runs, duties }
}

// ## Harms that can't happen
// These are put in a parent's terms, so that they don't lean on the planner's own helpers.

// If any roads at all lead from a child's home to a school for that age, the child isn't left out.
pub proof fn nobody_is_left_behind(plan: Plan, child: Size, school: Size, way: [Junction]) {
  require child < plan.town.children.size and school < plan.town.schools.size
  require plan.town.children[child].level == plan.town.schools[school].level
  require plan.town.roads.is_way(
    way,
    plan.town.children[child].home,
    plan.town.schools[school].site,
  )
  claim seats_for(plan.runs, child) == 1

  no_way_is_quicker(plan.atlas, way, plan.town.children[child].home, plan.town.schools[school].site)

  // So the atlas knows of this school, and the child is sent to it or to a nearer one.
  prove runs.drive_to(plan.town.schools[school], plan.town.children[child], plan.atlas) is not none
}

// No child is taken to a school for another age, or gets there once its bell has rung.
pub proof fn nobody_is_late_or_lost(plan: Plan, run: Run) {
  require plan.runs.has(run)
  claim plan.town.schools.get(run.school) is some(school)
    and run.start + run.route.seconds < school.bell
    and every pickup in run.route.pickups {
      plan.town.children.get(pickup.rider.child) is some(child) and child.level == school.level
    }
}

// No bus is wanted for a run until every earlier run of its own is over.
pub proof fn no_bus_is_in_two_places(plan: Plan, duty: Duty, earlier: Size, later: Size) {
  require plan.duties.has(duty) and earlier < later < duty.size
  claim plan.runs.get(duty[earlier]) is some(first)
    and plan.runs.get(duty[later]) is some(second)
    and first.start + first.route.seconds < second.start
  decreases later

  if earlier < later - 1 { no_bus_is_in_two_places(plan, duty, earlier, later - 1) }
}
