import ./samples { two_schools }
import ./town { Child, eight_o_clock, minute }

test "two schools that start together need two buses" {
  plan = Plan(two_schools(eight_o_clock))
  expect plan.duties == [[0], [1]]
  expect plan.runs.map(run => run.arrival()) == [eight_o_clock - 5 * minute; 2]
}

test "one bus will do at the first bell that leaves time for it" {
  expect Plan(two_schools(eight_o_clock + 10 * minute)).duties == [[0, 1]]
  expect Plan(two_schools(eight_o_clock + 5 * minute)).duties.size == 2
}

test "a bus can't be shared across a gap in the road, however long it has" {
  var split = two_schools(town.latest_bell)
  split.roads.remove(4, 5)
  plan = Plan(split)
  expect plan.runs.size == 2 and plan.duties.size == 2
}

test "a child with no road to a school of the right age has no seat" {
  var cut_off = two_schools(eight_o_clock)
  cut_off.roads.remove(1, 2)
  expect Plan(cut_off).runs.map(run => run.school) == [1]
}

test "a child goes to the nearer of two schools, and to the older one in a tie" {
  var both_high = two_schools(eight_o_clock)
  both_high.schools[1].level = :high
  both_high.children = [Child { home: 6, lot: 0, level: :high }]
  expect Plan(both_high).runs.map(run => run.school) == [1]

  both_high.children[0].home = 5
  expect Plan(both_high).runs.map(run => run.school) == [0]
}

test "an empty town needs no buses" { expect Plan(Town {}).duties.is_empty() }
