// The part of the day that the map and the schedule show.
import ./plan { Plan }
import ./town { hour, minute }

pub const day_ends = 10 * hour

pub fn day_begins(plan: Plan) -> Int {
  // Every run is shown from its start to its end.
  claim every run in plan.runs {
    result <= run.start and run.start + run.route.seconds < day_ends
  }

  5 * hour + 30 * minute
}
