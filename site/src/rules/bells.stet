// Asks what other bells would do to a plan.
import ./chains
import ./plan { Plan }
import ./runs { Run }
import ./town { Bell, eight_o_clock }

// The size of the fleet if the schools had these bells. Routes don't depend on bells, so it's
// enough to slide each run along with its school's.
pub fn buses_needed(plan: Plan, bells: [Bell]) -> Size {
  require bells.size == plan.town.schools.size

  slid = plan.runs.map(run => Run {
    ..run,
    start: run.start + bells[run.school] - plan.town.schools[run.school].bell,
  })

  chains.chain(slid.sorted_by(run => run.start), plan.atlas).size
}

// The district owns enough buses for every school to start at eight.
pub fn buses_at_eight(plan: Plan) -> Size {
  buses_needed(plan, plan.town.schools.map(_ => Bell(eight_o_clock)))
}
