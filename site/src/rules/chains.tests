import ./plan { Plan }
import ./samples { two_schools }
import ./town { eight_o_clock }

// The duties for two schools, if the second one's run is this many seconds after the first's.
fn duties_when_apart(seconds: Int) -> List<Duty> {
  plan = Plan(two_schools(eight_o_clock))
  chain([plan.runs[0], Run { ..plan.runs[1], start: plan.runs[1].start + seconds }], plan.atlas)
}

test "one bus will do as soon as there's time for it, to the second" {
  // It unloads for 120 seconds, drives six blocks in 270, boards in 12, and drives four in 180.
  expect duties_when_apart(582) == [[0, 1]]
  expect duties_when_apart(581).size == 2
}
