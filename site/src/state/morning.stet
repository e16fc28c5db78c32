// The time of day, which runs through the morning again and again.
import ../rules/hours { day_ends }
import ../rules/town { hour, minute }
import ./chimes
import ./district

// The town's seconds that pass in one of the viewer's.
const usual_pace = 50.0

// While no run is under way there's less to see, so the clock hurries.
const idle_pace = 450.0

var clock = F64(7 * hour + 8 * minute)
pub var is_playing = true
pub var is_fast = false

pub live day_begins = hours.day_begins(district.plan)

// A new plan's day may begin later than the time that the clock had got to.
pub live time = max(@clock, F64(@day_begins))
pub live whole_minute = @time.to_int_clamped(@day_begins, day_ends) / minute * minute

pub fn toggle_playing() { @is_playing = not @is_playing }

pub fn toggle_fast() { @is_fast = not @is_fast }

pub fn go_to(time_of_day: Int) {
  @clock = F64(time_of_day.clamp(@day_begins, day_ends - minute))
}

task tick {
  run while @is_playing

  var last_frame = await Window.next_frame(), pace = usual_pace
  loop {
    now = await Window.next_frame()

    // A hidden tab gets no frames, so the gap is limited.
    seconds = min(now - last_frame, 250.0) / 1000.0
    last_frame = now
    pace += ((if is_busy() { usual_pace } else { idle_pace }) - pace) * seconds * 3.0
    advance(seconds * pace * (if @is_fast { 4.0 } else { 1.0 }))
  }
}

fn advance(seconds: F64) {
  for school in district.plan.town.schools {
    if @time < F64(school.bell) <= @time + seconds { chimes.ring(school.level) }
  }

  @clock = @time + seconds
  if @clock >= F64(day_ends) { @clock = F64(@day_begins) }
}

// Buses are on the road for a while before and after each run.
fn is_busy() -> Bool {
  district.plan.runs.any(
    run => run.start - 14 * minute <= @whole_minute <= run.arrival() + 14 * minute
  )
}
