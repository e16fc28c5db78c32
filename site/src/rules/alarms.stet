// What the alarm limit asks of the bells.
import ./commutes { Commute, getting_ready, is_true_of }
import ./plan { Plan }
import ./runs { Run }
import ./town { BellWindow, bell_step }

// Whether any of this school's children wakes before the alarm limit.
pub spec fn wakes_early(plan: Plan, school: Int) -> Bool {
  plan.town.alarm_limit is some(limit) and boards_before(plan, school, limit + 45 * 60)
}

spec fn boards_before(plan: Plan, school: Int, time: Int) -> Bool {
  any run in plan.runs {
    run.school == school and any pickup in run.route.pickups { run.start + pickup.at < time }
  }
}

// Only a school that can start no later may wake a child early.
pub spec fn keeps_alarm_limit(plan: Plan) -> Bool {
  every number, school in plan.town.schools {
    school.bell == school.window.latest or not wakes_early(plan, number)
  }
}

// The part of a school's window that keeps the alarm limit.
pub fn window_left(plan: Plan, number: Size) -> BellWindow {
  require number < plan.town.schools.size
  claim result.latest == plan.town.schools[number].window.latest
  claim result.earliest >= plan.town.schools[number].window.earliest
  claim every afresh: Plan {
    if afresh.town.is_retimed(plan.town) {
      bell = afresh.town.schools[number].bell
      result.has(bell) == (bell == result.latest or not wakes_early(afresh, number))
    }
  }

  school = plan.town.schools[number]
  limit = plan.town.alarm_limit else return school.window

  // Each child's alarm moves just as far as the bell does.
  prove every afresh: Plan {
    if afresh.town.is_retimed(plan.town) {
      wakes_early(afresh, number) == boards_before(
        plan,
        number,
        limit + 45 * 60 + school.bell - afresh.town.schools[number].bell,
      )
    }
  } by {
    // It holds in both directions.
    boardings_slide(afresh, plan, number, limit + 45 * 60)
    boardings_slide(
      plan,
      afresh,
      number,
      limit + 45 * 60 + school.bell - afresh.town.schools[number].bell,
    )
  }

  boards = first_boarding(plan, number) else return school.window
  soonest = school.bell + limit - (boards - getting_ready)
  school.window.starting_at(school.window.nearest(soonest.ceil_div(bell_step) * bell_step))
}

fn first_boarding(plan: Plan, school: Size) -> Int? {
  claim every time: Int {
    boards_before(plan, school, time) == (result is some(first) and first < time)
  }

  plan.runs
    .filter(run => run.school == school)
    .flat_map(run => run.route.pickups.map(pickup => run.start + pickup.at))
    .min()
}

proof fn boardings_slide(plan: Plan, other: Plan, school: Size, time: Int) {
  require other.town.has_same_map(plan.town) and school < plan.town.schools.size

  spec shift = other.town.schools[school].bell - plan.town.schools[school].bell
  claim if boards_before(plan, school, time) { boards_before(other, school, time + shift) }

  prove every run in plan.runs {
    if run.school == school { other.runs.has(Run { ..run, start: run.start + shift }) }
  } by {
    runs.runs_slide_with_bells(
      run,
      Run { ..run, start: run.start + shift },
      plan.town,
      other.town,
      plan.atlas,
    )
  }
}

// The same in a parent's terms: whoever is told of an alarm before the limit has a school that's at
// its latest bell.
pub proof fn nobody_wakes_early_needlessly(plan: Plan, child: Size, commute: Commute) {
  require keeps_alarm_limit(plan) and is_true_of(commute, child, plan)
  claim if plan.town.alarm_limit is some(limit) and commute.wakes() < limit {
    plan.town.schools.get(commute.school) is some(school) and school.bell == school.window.latest
  }
}
