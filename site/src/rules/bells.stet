// Asks what other bells would do to a plan.
import ./chains { are_distinct }
import ./plan { Plan }
import ./runs { Run, are_delayed, goes_first }
import ./town { Bell, Town, eight_o_clock }

part bells_proof

// Whether this is the plan's town with those bells, whatever its limits.
pub spec fn has_bells(town: Town, plan: Plan, bells: [Bell]) -> Bool {
  town.has_same_map(plan.town)
    and bells.size == town.schools.size
    and every number, school in town.schools { school.bell == bells[number] }
}

// The size of the fleet if the schools had these bells. Routes don't depend on bells, so it's
// enough to slide each run along with its school's.
pub fn buses_needed(plan: Plan, bells: [Bell]) -> Size {
  require bells.size == plan.town.schools.size
  claim never panics except ["deep recursion"]
  claim terminates

  // It's just the fleet that planning afresh would give.
  claim every afresh: Plan {
    if has_bells(afresh.town, plan, bells) { result == afresh.duties.size }
  }

  slid = plan.runs.map(run => slide(run, plan, bells)).sorted_by(run => run.start)
  duties = chains.chain(slid, plan.atlas)

  // The two have the same runs, so either's fleet could drive the other's, and neither is smaller.
  prove every afresh: Plan {
    if has_bells(afresh.town, plan, bells) { duties.size == afresh.duties.size }
  } by {
    sliding_gives_the_same_runs(plan, bells, slid, afresh)
    chains.any_order_will_do(duties, slid, afresh.runs, plan.atlas)
    chains.any_order_will_do(afresh.duties, afresh.runs, slid, plan.atlas)
  }

  duties.size
}

fn slide(run: Run, plan: Plan, bells: [Bell]) -> Run {
  Run { ..run, start: run.start + bells[run.school] - plan.town.schools[run.school].bell }
}

// The district owns enough buses for every school to start at eight, whatever their windows.
pub fn buses_at_eight(plan: Plan) -> Size {
  claim every afresh: Plan {
    if is_at_eight(afresh.town, plan) { result == afresh.duties.size }
  }

  buses_needed(plan, plan.town.schools.map(_ => Bell(eight_o_clock)))
}

pub spec fn is_at_eight(town: Town, plan: Plan) -> Bool {
  town.has_same_map(plan.town) and every school in town.schools { school.bell == 8 * 3600 }
}

// Limits only bear on which bells are chosen. The same bells have the same runs, and so the same
// seats, and need the same buses.
pub proof fn limits_change_no_run(plan: Plan, limited: Plan) {
  require has_bells(limited.town, plan, plan.town.bells())
  claim every run: Run { limited.runs.has(run) == plan.runs.has(run) }
  claim limited.duties.size == plan.duties.size

  sliding_gives_the_same_runs(plan, plan.town.bells(), plan.runs, limited)
  chains.any_order_will_do(plan.duties, plan.runs, limited.runs, plan.atlas)
  chains.any_order_will_do(limited.duties, limited.runs, plan.runs, plan.atlas)
}

// If every bell moves by the same time, so does every run, and each keeps its number and its bus.
pub proof fn runs_move_together(plan: Plan, moved: Plan, seconds: Int) {
  require moved.town.has_same_map(plan.town)
  require every number, school in moved.town.schools {
    school.bell == plan.town.schools[number].bell + seconds
  }

  claim are_delayed(moved.runs, plan.runs, seconds)
  claim identical(moved.duties, plan.duties) and identical(moved.atlas, plan.atlas)

  bells = moved.town.bells()
  slid = plan.runs.map(run => slide(run, plan, bells))
  sliding_gives_the_same_runs(plan, bells, slid, moved)
  prove are_delayed(slid, plan.runs, seconds)
  prove every number, run in plan.runs {
    runs.rank(slid[number], moved.town, plan.atlas) == runs.rank(run, plan.town, plan.atlas)
  } by {
    runs.runs_slide_with_bells(run, slid[number], plan.town, moved.town, plan.atlas)
  }

  same_members_sorted(slid, moved.runs, (a, b) => goes_first(a, b, moved.town, plan.atlas))
  chains.a_delay_changes_no_duty(plan.runs, moved.runs, plan.atlas, seconds)
}
