// All that a person can change: the roads, the children's homes, the schools, their bells
// and the limits on those.
import json { Json }
import ./grid { Junction }
import ./river { River }
import ./roads { Roads }

pub const minute = 60
pub const hour = 60 * minute
pub const day = 24 * hour

// Times of day are in seconds since midnight.
pub const earliest_bell = 7 * hour
pub const latest_bell = 9 * hour + 30 * minute
pub const eight_o_clock = 8 * hour
pub const bell_step = 5 * minute
pub type Bell = Int where earliest_bell <= it <= latest_bell and it % bell_step == 0

// The bells that a school may have, including both ends. By default it's fully open.
pub data BellWindow { earliest: Bell = earliest_bell, latest: Bell = latest_bell }
  where earliest <= latest

// A time before which no child should have to wake.
pub const earliest_alarm_limit = 6 * hour
pub const latest_alarm_limit = 8 * hour

pub type AlarmLimit = Int
  where earliest_alarm_limit <= it <= latest_alarm_limit and it % bell_step == 0

pub type RideMinutes = Int where 10 <= it <= 45

pub table Level | label: Str {
  elementary    | "Elementary"
  middle        | "Middle"
  high          | "High"
}

// Each junction has a lot at each of its four corners, and the bus stops between them.
pub const lots_per_junction = 4
pub type Lot = Int where 0 <= it < lots_per_junction

pub data Child { home: Junction, lot: Lot, level: Level }

pub data School {
  name: Text,
  level: Level,
  site: Junction,
  bell: Bell,
  window: BellWindow = BellWindow {},
} where window.earliest <= bell <= window.latest

const school_names: List<Text> = [
  "Alder", "Birch", "Cedar", "Dogwood", "Elm", "Fir", "Ginkgo", "Hazel", "Ironwood",
]

// Children and schools are known by their places in these lists.
pub data Town {
  river: River = River {},
  roads: Roads = Roads(),
  children: List<Child> = [],
  schools: List<School> = [],
  depot: Junction = 0,
  ride_limit: RideMinutes = 30,
  alarm_limit: AlarmLimit? = none,
}

Town is Json

// A name that no school has yet, or none if the town has all the schools that it can.
pub fn Town.spare_name(self) -> Text? {
  claim (result is none) == every name in school_names {
    any school in @schools { school.name == name }
  }

  claim if result is some(name) {
    every school in @schools { school.name != name }
  }

  school_names.first_where(name => not @schools.any(school => school.name == name))
}

pub fn Town.bells(self) -> List<Bell> { @schools.map(school => school.bell) }

// Whether this is the other town with nothing changed but its bells.
pub spec fn Town.is_retimed(self, other: Town) -> Bool {
  @has_same_map(other)
    and @alarm_limit == other.alarm_limit
    and every number, school in @schools { school.window == other.schools[number].window }
}

// Whether this is the other town with nothing changed but its bells and the limits on them.
pub spec fn Town.has_same_map(self, other: Town) -> Bool {
  identical(self, Town { ..other, schools: @schools, alarm_limit: @alarm_limit })
    and @schools.size == other.schools.size
    and every number, school in @schools {
      school.name == other.schools[number].name
        and school.level == other.schools[number].level
        and school.site == other.schools[number].site
    }
}

// Gives each school the bell in its window that's nearest eight o'clock.
pub fn Town.start_all_at_eight(edit self) {
  claim @is_retimed(old self)
  claim every school in @schools { school.bell == school.window.nearest(8 * 3600) }

  for edit school in @schools { school.bell = school.window.nearest(eight_o_clock) }
}

// A bell that's left outside the new window goes to its nearer end.
pub fn School.with_window(self, window: BellWindow) -> School {
  claim never panics
  claim result == School { ..self, window, bell: @bell.clamp(window.earliest, window.latest) }

  School { ..self, window, bell: window.nearest(@bell) }
}

// Holds the school at its bell, or opens its window fully if it's held already.
pub fn School.with_hold_toggled(self) -> School {
  claim never panics
  claim result == School { ..self, window: result.window }
  claim (result.window.earliest, result.window.latest)
    == if @window.earliest == @window.latest { (7 * 3600, 9 * 3600 + 1800) } else { (@bell, @bell) }

  window = if @window.is_held() {
    BellWindow {}
  } else {
    BellWindow { earliest: @bell, latest: @bell }
  }

  School { ..self, window }
}

pub fn BellWindow.has(self, bell: Bell) -> Bool { @earliest <= bell <= @latest }

pub fn BellWindow.is_held(self) -> Bool { @earliest == @latest }

pub fn BellWindow.nearest(self, time: Int) -> Bell {
  claim never panics
  claim @earliest <= result <= @latest
  claim every other: Bell {
    if @earliest <= other <= @latest { (result - time).abs() <= (other - time).abs() }
  }

  nearest_bell(time.clamp(@earliest, @latest))
}

// An end that's moved past the other takes that one along.
pub fn BellWindow.starting_at(self, earliest: Bell) -> BellWindow {
  claim never panics
  claim result.earliest == earliest
  claim result.latest == if earliest > @latest { earliest } else { @latest }

  BellWindow { earliest, latest: max(@latest, earliest) }
}

pub fn BellWindow.ending_at(self, latest: Bell) -> BellWindow {
  claim never panics
  claim result.latest == latest
  claim result.earliest == if latest < @earliest { latest } else { @earliest }

  BellWindow { earliest: min(@earliest, latest), latest }
}

// The time that a school's clock can be set to which is nearest to this one.
pub fn nearest_bell(time: Int) -> Bell {
  claim never panics
  claim every other: Bell { (result - time).abs() <= (other - time).abs() }

  (time.clamp(earliest_bell, latest_bell) + bell_step / 2) / bell_step * bell_step
}

// The numbers are written out, so that this fails if a constant stops agreeing with the README.
pub proof fn bells_are_from_seven_to_half_past_nine_in_fives(time: Int) {
  claim (Bell.of(time) is not none) == (7 * 3600 <= time <= 9 * 3600 + 1800 and time % 300 == 0)
}

pub proof fn alarm_limits_are_from_six_to_eight_in_fives(time: Int) {
  claim (AlarmLimit.of(time) is not none) == (6 * 3600 <= time <= 8 * 3600 and time % 300 == 0)
}

// A time of day such as "7:05".
pub fn clock_text(time: Int) -> Text { "{time / hour}:{(time % hour / minute).zero_pad(2)}" }

expect nearest_bell(eight_o_clock + 149) == eight_o_clock
expect nearest_bell(eight_o_clock + 150) == eight_o_clock + 5 * minute
expect nearest_bell(0) == earliest_bell and nearest_bell(23 * hour) == latest_bell
expect clock_text(7 * hour + 5 * minute + 59) == "7:05"
