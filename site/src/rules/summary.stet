// The figures that a plan is judged by.
import ./bells
import ./commutes
import ./plan { Plan }

// The wakings are times of day, and like the ride they're none if nobody has a seat.
pub data Summary {
  buses: Size,
  buses_at_eight: Size,
  seated: Size,
  stranded: Size,
  earliest_waking: Int?,
  middle_waking: Int?,
  longest_ride: Int?,
}

pub fn Summary.of(plan: Plan) -> Summary {
  seated = commutes.of(plan).filter_map(commute => commute)
  wakings = seated.map(commute => commute.wakes()).sorted()
  Summary {
    buses: plan.duties.size,
    buses_at_eight: bells.buses_at_eight(plan),
    seated: seated.size,
    stranded: plan.town.children.size - seated.size,
    earliest_waking: wakings.first(),
    middle_waking: wakings.get(wakings.size / 2),
    longest_ride: seated.map(commute => commute.ride()).max(),
  }
}

pub fn Summary.spare_buses(self) -> Size { max(@buses_at_eight - @buses, 0) }
