// Which bell is meant by the keys that have been typed into an end of a window.
import ./listing
import ./town { Bell, BellWindow, clock_text }

const all_bells = listing.bells_in(BellWindow {})

pub fn is_part_of_a_time(key: Str) -> Bool { key.size == 1 and (key[0].is_digit() or key == ":") }

// The bell that the last keys spell in full. So a slip is put right by typing the time again.
pub fn finished(keys: Str) -> Bell? {
  all_bells.first_where(bell => keys.ends_with(clock_text(bell)))
}

// The first bell that starts with all these keys.
pub fn begun(keys: Str) -> Bell? {
  if keys.is_empty() { return none }
  all_bells.first_where(bell => clock_text(bell).starts_with(keys))
}

expect ["8:45", "08:45", "8:478:45"].all(keys => finished(keys).map(clock_text) == "8:45")
expect ["", "8:4", "8:47", "845", "6:55", "9:35", "10:00"].all(keys => finished(keys) is none)
expect ["7", "9:", "9:3"].filter_map(begun).map(clock_text) == ["7:00", "9:00", "9:30"]
expect ["", "6", "9:4", "8:47", "845"].all(keys => begun(keys) is none)
