// The figures that a plan is judged by.
import ./bells { is_at_eight }
import ./commutes
import ./plan { Plan }

// The wakings are times of day, and like the ride they're none if nobody has a seat.
// `too_early` has an item for each child who wakes before the alarm limit, which is their school.
pub data Summary {
  buses: Size,
  buses_at_eight: Size,
  seated: Size,
  stranded: Size,
  too_far: Size,
  too_early: List<Size>,
  earliest_waking: Int?,
  middle_waking: Int?,
  longest_ride: Int?,
}

// `commutes.of` has its own claims, which say that what's `told` of each child is true.
pub fn Summary.of(plan: Plan) -> Summary {
  spec told = commutes.of(plan)
  spec alarms = told.filter_map(item => item).map(commute => commute.boards - 45 * 60)
  spec rides = told.filter_map(item => item).map(commute => commute.arrives - commute.boards)
  claim never panics except ["deep recursion"]
  claim result.buses == plan.duties.size
  claim every afresh: Plan {
    if is_at_eight(afresh.town, plan) { result.buses_at_eight == afresh.duties.size }
  }

  claim result.seated == told.count(item => item is not none)
  claim result.stranded == told.count(item => item is none)
  claim result.too_far
    == told.filter_map(item => item).count(commute => commute.long_drive is not none)
  claim result.too_early
    == told
      .filter_map(item => item)
      .filter(commute => plan.town.alarm_limit is some(limit) and commute.boards - 45 * 60 < limit)
      .map(commute => commute.school)
  claim result.earliest_waking == alarms.min() and result.longest_ride == rides.max()
  claim if result.middle_waking is some(time) { is_middle(time, alarms) } else { alarms.is_empty() }

  seated = commutes.of(plan).filter_map(commute => commute)

  // So no ride's length overflows.
  prove every child, item in told {
    if item is some(commute) { 0 < commute.boards <= commute.arrives }
  } by {
    if item is some(commute) { commutes.a_morning_is_in_order(plan, child, commute) }
  }

  wakings = seated.map(commute => commute.wakes()).sorted()
  prove seated.map(commute => commute.wakes()) == alarms
  proof half_are_up(wakings, alarms)
  Summary {
    buses: plan.duties.size,
    buses_at_eight: bells.buses_at_eight(plan),
    seated: seated.size,
    stranded: plan.town.children.size - seated.size,
    too_far: seated.count(commute => commute.long_drive is not none),
    too_early: seated
      .filter(commute => plan.town.alarm_limit is some(limit) and commute.wakes() < limit)
      .map(commute => commute.school),
    earliest_waking: wakings.first(),
    middle_waking: wakings.get(wakings.size / 2),
    longest_ride: seated.map(commute => commute.ride()).max(),
  }
}

pub fn Summary.spare_buses(self) -> Size {
  // Each bus that the district owns is either working or spare.
  claim if @buses <= @buses_at_eight { @buses + result == @buses_at_eight } else { result == 0 }

  max(@buses_at_eight - @buses, 0)
}

// Whether this is the first time by which over half of the alarms have rung.
spec fn is_middle(time: Int, alarms: [Int]) -> Bool {
  2 * alarms.count(alarm => alarm <= time) > alarms.size
    and 2 * alarms.count(alarm => alarm < time) <= alarms.size
}

proof fn half_are_up(in_order: [Int], alarms: [Int]) {
  require is_permutation(in_order, alarms)
  require every later in 0..in_order.size {
    every earlier in 0..later { in_order[earlier] <= in_order[later] }
  }

  spec middle = in_order.size / 2
  claim if in_order.get(middle) is some(time) { is_middle(time, alarms) }
}
