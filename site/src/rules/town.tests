test "a clock shows the minute that has begun, so no bus leaves before the time that's shown" {
  for time in 0..day by 7 {
    (hours, some(minutes)) = clock_text(time).cut(':') else panic("a clock has a colon")
    shown =
      (hours.to_int() else panic("hours")) * 3600 + (minutes.to_int() else panic("minutes")) * 60
    expect minutes.size == 2 and minutes < "60" and shown <= time < shown + 60
  }
}

fn school_at(bell: Bell) -> School { School { name: "Alder", level: :high, site: 0, bell } }

test "an end that's moved past the other takes it along, and the bell too" {
  early = school_at(7 * hour + 30 * minute).with_window(BellWindow {}.ending_at(8 * hour))
  expect (early.window.earliest, early.bell, early.window.latest) == (25_200, 27_000, 28_800)
  late = early.with_window(early.window.starting_at(9 * hour))
  expect (late.window.earliest, late.bell, late.window.latest) == (32_400, 32_400, 32_400)
  back = late.with_window(late.window.ending_at(7 * hour))
  expect (back.window.earliest, back.bell, back.window.latest) == (25_200, 25_200, 25_200)
}

test "a school is held at its bell, and then its window opens fully" (bell: Bell) {
  held = school_at(bell).with_hold_toggled()
  expect held.window == BellWindow { earliest: bell, latest: bell }
  expect held.with_hold_toggled() == school_at(bell)
}

test "all at eight is as near as each window allows" {
  windows = [
    BellWindow {},
    BellWindow { earliest: 9 * hour },
    BellWindow { latest: 7 * hour + 45 * minute },
  ]
  var town = Town { schools: windows.map(window => school_at(7 * hour).with_window(window)) }
  town.start_all_at_eight()
  expect town.bells().map(bell => clock_text(bell)) == ["8:00", "9:00", "7:45"]
}
