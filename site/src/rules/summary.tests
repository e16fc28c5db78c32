import ./samples { two_schools, winding_town }
import ./town { Child, Town, eight_o_clock, hour, minute }

test "a summary counts the children with seats apart from those with none" {
  var town = two_schools(9 * hour)
  town.children.push(Child { home: 5, lot: 0, level: :elementary })
  town.children.push(Child { home: 15, lot: 0, level: :high })
  expect Summary.of(Plan(town)) == Summary {
    buses: 1,
    buses_at_eight: 2,
    seated: 3,
    stranded: 1,
    too_far: 0,
    too_early: [],
    earliest_waking: 7 * hour + 7 * minute,
    middle_waking: 8 * hour + 6 * minute + 3,
    longest_ride: 5 * 45 + 12,
  }
}

test "a bus is spare once two schools can share one" {
  expect Summary.of(Plan(two_schools(eight_o_clock))).spare_buses() == 0
  expect Summary.of(Plan(two_schools(9 * hour))).spare_buses() == 1
}

test "in an empty town nobody wakes" { expect Summary.of(Plan(Town {})).earliest_waking is none }

test "waking just at the alarm limit is fine, and a child with no seat isn't counted" {
  // Twenty blocks take 15 minutes, so this child boards at 7:40 and wakes at 6:55.
  var town = winding_town(0, eight_o_clock)
  town.children = [20, 30].map(home => Child { home, lot: 0, level: :high })
  expect Summary.of(Plan(Town { ..town, alarm_limit: 6 * hour + 55 * minute })).too_early == []
  expect Summary.of(Plan(Town { ..town, alarm_limit: 7 * hour })).too_early == [0]
}
