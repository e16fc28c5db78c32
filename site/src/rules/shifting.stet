// Moves the whole morning five minutes earlier or later.
import ./town { Bell, School, Town, bell_step }

pub table Shift | label: Str | seconds: Int {
  earlier       | "Earlier"  | -bell_step
  later         | "Later"    | bell_step
}

// The school whose bell can't move that way.
pub data Stuck { school: Size }

// Whether this is the other town with every bell that many seconds later, and nothing else changed.
pub spec fn is_shifted(town: Town, other: Town, seconds: Int) -> Bool {
  town.is_retimed(other)
    and every number, school in town.schools { school.bell == other.schools[number].bell + seconds }
}

pub fn shifted(take town: Town, shift: Shift) -> Town {
  spec seconds = if shift == :later { 5 * 60 } else { -5 * 60 }
  claim never panics
  claim if succeeds { is_shifted(result, town, seconds) }
  claim succeeds == every school in town.schools {
    school.window.earliest <= school.bell + seconds <= school.window.latest
  }

  if first_stuck(town.schools, shift) is some(school) { fail Stuck { school } }
  for edit school in town.schools { school.bell += shift.seconds }
  town
}

// A school at 7:00 or 9:30 is named before one that only its window stops, since opening that
// window wouldn't help.
fn first_stuck(schools: [School], shift: Shift) -> Size? {
  schools.find_where(school => Bell.of(school.bell + shift.seconds) is none)
    else schools.find_where(school => not school.window.has(school.bell + shift.seconds))
}
