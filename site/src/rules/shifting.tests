import ./bells { buses_at_eight }
import ./founding
import ./town { BellWindow, RideMinutes, clock_text, earliest_bell, hour, latest_bell }

const first_town = founding.found(1)

fn bells_of(town: Town) -> Text { town.bells().map(bell => clock_text(bell)).join(" ") }

test "every bell moves five minutes, and the other shift brings the same town back" {
  later = shifted(first_town, :later)
  expect bells_of(later) == "7:35 8:05 8:05 8:40 8:40 8:40"
  expect bells_of(shifted(first_town, :earlier)) == "7:25 7:55 7:55 8:30 8:30 8:30"
  expect shifted(later, :earlier) == first_town
}

test "a town with no schools stays as it is" { expect shifted(Town {}, each(Shift.all)) == Town {} }

test "the first school at 7:00 or 9:30 stops a shift that way, and not the other way" {
  (end, outward, inward) =
    each((earliest_bell, Shift.earlier, Shift.later), (latest_bell, Shift.later, Shift.earlier))
  var town = first_town
  for school in [4, 2] { town.schools[school].bell = end }
  expect shifted(town, outward) fails Stuck { school: 2 }
  expect shifted(town, inward).schools[2].bell == end + inward.seconds
}

test "a bell can reach the end of its window, and then stops the rest" {
  var town = first_town
  town.schools[1].window = BellWindow { earliest: 8 * hour, latest: 8 * hour + bell_step }
  expect shifted(town, :earlier) fails Stuck { school: 1 }
  later = shifted(town, :later)
  expect shifted(later, :later) fails Stuck { school: 1 }
}

test "a held school stops both shifts, but one at 9:30 is named before it" {
  var town = first_town
  town.schools[1] = town.schools[1].with_hold_toggled()
  town.schools[3].bell = latest_bell
  expect shifted(town, :earlier) fails Stuck { school: 1 }
  expect shifted(town, :later) fails Stuck { school: 3 }
}

test "a shift changes only the time of each child's morning" (
  seed: u8,
  ride_limit: RideMinutes,
  bells: [Bell; 6],
) {
  var town = Town { ..founding.found(seed), ride_limit }
  for number, edit school in town.schools { school.bell = bells[number] }
  before = Plan(town)
  for shift in Shift.all {
    after = Plan(shifted(town, shift) catch Stuck(stuck) {
      expect bells[stuck.school] == if shift == :later { latest_bell } else { earliest_bell }
      continue
    })

    expect after.duties == before.duties and buses_at_eight(after) == buses_at_eight(before)
    expect commutes.of(after) == commutes.of(before).map(told => told.map(commute => Commute {
      ..commute,
      boards: commute.boards + shift.seconds,
      arrives: commute.arrives + shift.seconds,
    }))
  }
}
