import ./samples { two_schools }
import ./town { Child, clock_text, hour }

test "a child wakes three quarters of an hour before boarding" {
  var town = two_schools(9 * hour)
  town.children.push(Child { home: 15, lot: 0, level: :high })
  [some(west), some(east), none] = of(Plan(town)) else panic("only the last child has no road")
  expect [west.wakes(), west.boards, west.arrives].map(clock_text) == ["7:07", "7:52", "7:55"]
  expect [east.wakes(), east.boards, east.arrives].map(clock_text) == ["8:07", "8:52", "8:55"]
  expect (west.school, west.bus, east.school, east.bus) == (0, 0, 1, 0)
  expect west.ride() == 3 * minute
}
