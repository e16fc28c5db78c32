import ./founding
import ./samples { two_schools }
import ./town { Town, eight_o_clock }

fn open_windows(count: Size) -> List<BellWindow> { List.filled(count, BellWindow {}) }

test "two schools are set just far enough apart to share a bus, around half past eight" {
  var rng = random.new(1)
  found = improve(Plan(two_schools(eight_o_clock)), open_windows(2), 500, edit rng)
  expect found.sorted() == [kindest_bell - 5 * minute, kindest_bell + 5 * minute]
}

test "advice saves buses in a new town, and gives only times that a clock can be set to" {
  seed = each(1..4)
  var rng = random.new(seed)
  plan = Plan(founding.found(seed))
  found = improve(plan, open_windows(6), 300, edit rng)
  expect buses_needed(plan, found) < plan.duties.size
  expect found.all(bell => bell % bell_step == 0)
}

test "advice never costs a bus" (second_bell: Bell, seed: u8) {
  var rng = random.new(seed)
  plan = Plan(two_schools(second_bell))
  expect buses_needed(plan, improve(plan, open_windows(2), 5, edit rng)) <= plan.duties.size
}

test "a town with no schools gets no advice" {
  var rng = random.new(1)
  expect improve(Plan(Town {}), [], 10, edit rng).is_empty()
}

test "a school that's held stays put, and the other makes room for it within its own window" {
  var rng = random.new(1)
  windows = [
    BellWindow { earliest: eight_o_clock, latest: eight_o_clock },
    BellWindow { latest: eight_o_clock + 5 * minute },
  ]

  found = improve(Plan(two_schools(eight_o_clock)), windows, 500, edit rng)
  expect found == [eight_o_clock, eight_o_clock - 10 * minute]
}
