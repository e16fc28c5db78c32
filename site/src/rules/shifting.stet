// Moves the whole morning five minutes earlier or later.
import ./bells
import ./commutes { Commute, is_true_of }
import ./plan { Plan }
import ./runs { seats_for }
import ./town { Bell, School, Town, bell_step }

pub table Shift | label: Str | seconds: Int {
  earlier       | "Earlier"  | -bell_step
  later         | "Later"    | bell_step
}

// The school whose bell can't move that way.
pub data Stuck { school: Size }

// Whether this is the other town with every bell that many seconds later, and nothing else changed.
pub spec fn is_shifted(town: Town, other: Town, seconds: Int) -> Bool {
  town.is_retimed(other)
    and every number, school in town.schools { school.bell == other.schools[number].bell + seconds }
}

pub fn shifted(take town: Town, shift: Shift) -> Town {
  spec seconds = if shift == :later { 5 * 60 } else { -5 * 60 }
  claim never panics
  claim if succeeds { is_shifted(result, town, seconds) }
  claim succeeds == every school in town.schools {
    school.window.earliest <= school.bell + seconds <= school.window.latest
  }

  // It names the first school that would go before 7:00 or past 9:30, or else out of its window.
  claim if fails Stuck(stuck) {
    stuck.school
      == (town.schools.find_where(
        school => not 7 * 3600 <= school.bell + seconds <= 9 * 3600 + 1800
      )
        else town.schools.find_where(
          school => not school.window.earliest <= school.bell + seconds <= school.window.latest
        ))
  }

  if first_stuck(town.schools, shift) is some(school) { fail Stuck { school } }
  for edit school in town.schools { school.bell += shift.seconds }
  town
}

// A school at 7:00 or 9:30 is named before one that only its window stops, since opening that
// window wouldn't help.
fn first_stuck(schools: [School], shift: Shift) -> Size? {
  schools.find_where(school => Bell.of(school.bell + shift.seconds) is none)
    else schools.find_where(school => not school.window.has(school.bell + shift.seconds))
}

// ## Harms that can't happen

// The district needs no more buses and no fewer, and owns as many as it did.
pub proof fn a_shift_keeps_the_fleet(before: Plan, after: Plan, seconds: Int, at_eight: Plan) {
  require is_shifted(after.town, before.town, seconds)
  claim after.duties.size == before.duties.size
  claim bells.is_at_eight(at_eight.town, after) == bells.is_at_eight(at_eight.town, before)

  bells.runs_move_together(before, after, seconds)
}

// No child gains or loses a seat.
pub proof fn a_shift_keeps_the_seats(before: Plan, after: Plan, seconds: Int, child: Size) {
  require is_shifted(after.town, before.town, seconds)
  claim seats_for(after.runs, child) == seats_for(before.runs, child)

  bells.runs_move_together(before, after, seconds)
}

// A child takes the same bus to the same school, and rides just as long. Only the time has moved.
pub proof fn a_shift_keeps_a_ride(
  before: Plan,
  after: Plan,
  seconds: Int,
  child: Size,
  was: Commute,
  now: Commute,
) {
  require is_shifted(after.town, before.town, seconds)
  require is_true_of(was, child, before) and is_true_of(now, child, after)
  claim now.bus == was.bus and now.school == was.school and now.long_drive == was.long_drive
  claim now.boards == was.boards + seconds and now.arrives == was.arrives + seconds

  bells.runs_move_together(before, after, seconds)
  moved = Commute { ..was, boards: was.boards + seconds, arrives: was.arrives + seconds }
  commutes.only_one_is_true(after, child, moved, now)
}
