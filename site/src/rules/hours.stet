// The part of the day that the map and the schedule show.
import ./plan { Plan }
import ./town { hour, minute }

const usual_beginning = 5 * hour + 30 * minute
pub const day_ends = 10 * hour

// It goes back by half hours, so that the schedule doesn't slide about with every change.
pub fn day_begins(plan: Plan) -> Int {
  // Every run is shown from its start to its end.
  claim every run in plan.runs {
    result <= run.start and run.start + run.route.seconds < day_ends
  }

  // It's half past five, unless a run needs it to be earlier.
  claim result == 5 * 3600 + 1800
    or any run in plan.runs { run.start < min(5 * 3600 + 1800, result + 1800) }

  first_start = plan.runs.map(run => run.start).min() else usual_beginning
  min(first_start - first_start.floor_mod(30 * minute), usual_beginning)
}
