import ./founding
import ./samples { two_schools }
import ./town { hour }

const sample_town = founding.found(2)

test "sliding the runs needs the same buses as planning afresh" (bells: [Bell; 6]) {
  var changed = sample_town
  for number, bell in bells { changed.schools[number].bell = bell }
  expect buses_needed(Plan(sample_town), bells) == Plan(changed).duties.size
}

test "a bus is spare once two schools can share one" {
  expect spare_buses(Plan(two_schools(eight_o_clock))) == 0
  expect spare_buses(Plan(two_schools(9 * hour))) == 1
}
