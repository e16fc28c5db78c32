import json
import shading { vec2 }
import test_tabs { BrowserTab, css, open_tab, wait }
import ../looking {
  bells, brightness, color_on_grid, color_on_map, drag_on_map, first_land, first_town, fleet,
  look_at_time, open_town, point_at, redraw, set_alarm_limit, set_window, window_of,
}
import ../rules/town { hour, minute }
import ../scene/houses
import ../scene/targets { clock_of }

with test_tabs

const first_bells = "7:30 8:00 8:00 8:35 8:35 8:35"

fn all_bells(tab: BrowserTab) -> Text { bells(tab).join(" ") }

fn figures(tab: BrowserTab) -> List<Text> { tab.texts(css(".figures dd")) }

fn press(tab: BrowserTab, button: Str, times: Int) {
  for _ in 0..times { tab.click(button) }
}

fn has_refused(tab: BrowserTab) -> Bool { tab.screen().contains("can't start") }

test "Later moves every bell and alarm but no bus, and Earlier is a second step" {
  set_time_limit(6m)
  tab = open_town()
  tab.click("Later")
  expect all_bells(tab) == "7:35 8:05 8:05 8:40 8:40 8:40" and not has_refused(tab)
  expect fleet(tab) == ["11", "buses for 27 runs", "27 if every school starts at eight"]
  expect figures(tab) == ["6:13", "7:09", "30 min"] and tab.is_visible("16 spare")
  expect tab.texts(css(".label"))[0] == "Alder 7:35"

  tab.click("Earlier")
  expect all_bells(tab) == first_bells
  tab.click("Undo")
  expect bells(tab)[0] == "7:35"
  tab.click("Undo")
  expect all_bells(tab) == first_bells and tab.is_disabled("Undo")
}

test "the schedule, the shading and the clocks follow the bells" {
  set_time_limit(6m)
  tab = open_town()
  look_at_time(tab, 9 * hour + 50 * minute)
  (bars, shade) = (tab.bounding_boxes(css(".run, .bell")), color_on_grid(tab, 7.5, 7.5))
  press(tab, "Later", 6)
  redraw(tab)

  // The schedule is nine half hours wide.
  half_hour = tab.bounding_box(css(".schedule")).width / 9.0
  for number, bar in tab.bounding_boxes(css(".run, .bell")) {
    expect (bar.x - bars[number].x - half_hour).abs() < 0.5 and bar.y == bars[number].y
  }

  // The teenagers wake to a redder sky, and Alder's minute hand has gone from down to up.
  expect color_on_grid(tab, 7.5, 7.5).r > shade.r + 20
  expect brightness(color_on_map(tab, clock_of(first_town, 0) - vec2(0, 0.2))) < 400
}

test "the alarm limit stops no press, and its count and mark follow the bells" {
  tab = open_tab("/")
  early = css(".too-early span, .school > span:has(.early)")
  set_alarm_limit(tab, 6, 30)
  for count in [100, 64, 29, 15, 3] {
    expect tab.texts(early) == ["{count} wake before 6:30.", "Alder High"]
    tab.click("Later")
  }

  expect tab.texts(early) == [] and figures(tab)[0] == "6:33" and fleet(tab)[0] == "11"
  press(tab, "Earlier", 6)
  expect bells(tab)[0] == "7:25" and tab.texts(early)[0] == "137 wake before 6:30."
}

test "Earlier stops at 7:00, and the press that's refused is no step" {
  tab = open_tab("/")
  press(tab, "Earlier", 6)
  expect figures(tab)[0] == "5:38" and not has_refused(tab)
  tab.click("Earlier")
  expect all_bells(tab) == "7:00 7:30 7:30 8:05 8:05 8:05"
  expect tab.is_visible("Alder can't start any earlier.") and has_refused(tab)
  tab.click("Undo")
  expect bells(tab)[0] == "7:05"
}

test "Later stops at 9:30, and the press that's refused leaves Redo" {
  tab = open_tab("/")
  press(tab, "Later", 11)
  tab.click("All at eight")
  tab.click("Undo")
  tab.click("Later")
  expect all_bells(tab) == "8:25 8:55 8:55 9:30 9:30 9:30"
  expect tab.is_visible("Dogwood can't start any later.")
  tab.click("Redo")
  expect all_bells(tab) == "8:00 8:00 8:00 8:00 8:00 8:00"
}

test "a child keeps their bus and their ride, five minutes later" {
  set_time_limit(6m)
  tab = open_town()
  house = first_land.to_map(vec2(3, 1) + houses.lot_offset(3))
  ride = "and rides 18 min to Cedar. Even the direct drive takes 14 min."
  tab.type("Ride limit", "10")
  point_at(tab, house)
  expect tab.texts(css(".caption")) == ["This child wakes at 6:52, boards bus 18 at 7:37 {ride}"]
  tab.click("Later")
  point_at(tab, house)
  expect tab.texts(css(".caption")) == ["This child wakes at 6:57, boards bus 18 at 7:42 {ride}"]
  expect fleet(tab)[0] == "26" and tab.is_visible("41 live too far away for the ride limit.")
}

test "presses outlast a reload, and are shared by tabs" {
  tab = open_tab("/")
  for number, minutes in [50, 150, 110, 75, 115, 90] {
    tab.type("{first_town.schools[number].name}'s bell", "{7 * hour + minutes * minute}")
    tab.press("enter")
  }

  tab.click("Later")
  expect fleet(tab)[0] == "8" and tab.is_visible("Birch can't start any later.")
  press(tab, "Earlier", 2)
  tab.reload()
  for shown in [tab, open_tab("/")] {
    expect all_bells(shown) == "7:40 9:20 8:40 8:05 8:45 8:20" and fleet(shown)[0] == "8"
  }

  tab.click("Undo")
  expect bells(tab)[..2] == ["7:45", "9:25"]
}

test "with no schools, a press does nothing and says nothing" {
  set_time_limit(6m)
  tab = open_town()
  tab.click("Erase")
  for school in 0..6 { drag_on_map(tab, [clock_of(first_town, school)]) }
  for button in ["Earlier", "Later"] {
    tab.click(button)
    expect tab.is_visible("There are no schools. Place one on the map.")
    expect not has_refused(tab) and tab.is_disabled("Redo")
  }

  tab.click("Undo")
  expect tab.texts(css(".school > span")) == ["Fir Elementary"] and bells(tab) == ["8:35"]
}

test "a window stops every bell, and a held school stops both buttons" {
  tab = open_tab("/")
  set_window(tab, "Cedar", "7:30", "8:05")
  press(tab, "Later", 2)
  expect all_bells(tab) == "7:35 8:05 8:05 8:40 8:40 8:40"
  expect tab.is_visible("Cedar can't start any later.")
    and window_of(tab, "Cedar") == "7:30 to 8:05"

  tab.click("Hold Birch")
  for button in ["Earlier", "Later"] {
    tab.click(button)
    expect tab.is_visible("Birch can't start any {button.lower_ascii()}.")
    expect all_bells(tab) == "7:35 8:05 8:05 8:40 8:40 8:40"
  }

  tab.click("Undo")
  expect window_of(tab, "Birch") == "7:00 to 9:30"
}

test "a press ends a search, and is a step of its own" {
  set_time_limit(4m)
  tab = open_tab("/")
  tab.click("Pause")
  tab.click("Find better bells")
  wait(500ms)
  found = all_bells(tab)
  tab.click("Later")
  moved = all_bells(tab)
  wait(250ms)
  expect tab.is_visible("Find better bells") and all_bells(tab) == moved and moved != found
  tab.click("Undo")
  expect all_bells(tab) == found and found != first_bells
  tab.click("Undo")
  expect all_bells(tab) == first_bells and tab.is_disabled("Undo")
}

test "a press that's refused lets a search go on" {
  set_time_limit(4m)
  tab = open_tab("/")
  tab.click("Pause")
  tab.click("Hold Alder")
  tab.click("Find better bells")
  tab.click("Later")
  wait(250ms)
  expect tab.is_visible("Alder can't start any later.") and tab.is_visible("Stop looking")
}

test "presses in two tabs add up, even in one that has slept through the other's" {
  (tab, other) = (open_tab("/"), open_tab("/"))
  for pressed in [tab, other, tab] { pressed.click("Later") }
  expect bells(tab)[0] == "7:45" and all_bells(other) == all_bells(tab)

  unheard = json.object().put("town", shifting.shifted(first_town, :earlier)).put("seed", 1)
  tab.store(:local, "district", unheard.finish(), is_heard: false)
  tab.click("Earlier")
  expect all_bells(tab) == "7:20 7:50 7:50 8:25 8:25 8:25"
  tab.click("Undo")
  expect bells(tab)[0] == "7:25"
}

test "the buttons wait for a drag on the map to end" {
  set_time_limit(6m)
  tab = open_town()
  point_at(tab, clock_of(first_town, 0))
  tab.pointer_down()
  expect tab.is_disabled("Earlier") and tab.is_disabled("Later")
  tab.pointer_up()
  expect tab.is_enabled("Earlier") and tab.is_enabled("Later")
}

test "the keys press both buttons, which keep the focus even when they're refused" {
  set_time_limit(4m)
  tab = open_tab("/")
  tab.focus("Earlier")
  for _ in 0..7 { tab.press("enter") }
  expect bells(tab)[0] == "7:00" and has_refused(tab) and tab.is_focused("Earlier")
  for key in ["tab", "space", "space"] { tab.press(key) }
  expect bells(tab)[0] == "7:10" and tab.is_focused("Later")
  tab.press("ctrl+z")
  expect bells(tab)[0] == "7:05"
}

test "the buttons stay put through the whole day, in a panel that needn't scroll" {
  set_time_limit(6m)
  tab = open_tab("/")
  tab.resize(1300, 800)
  set_alarm_limit(tab, 6, 30)
  before = tab.bounding_boxes(css(".shifts button, h1"))
  tab.scroll_by(css(".panel"), 0.0, 100.0)
  for (button, times) in [("Later", 12), ("Earlier", 18)] {
    for _ in 0..times {
      tab.click(button)
      expect tab.bounding_boxes(css(".shifts button, h1")) == before
    }
  }

  expect bells(tab)[0] == "7:00" and has_refused(tab)
}

// The look shrinks a button about its middle while it's pressed, and that lingers after a tap.
fn middles(boxes: [test_tabs.BoundingBox]) -> List<Text> {
  boxes.map(
    box => "{(box.x + box.width / 2.0).to_fixed(1)}, {(box.y + box.height / 2.0).to_fixed(1)}"
  )
}

test "on a phone, a finger can press again and again, and no message covers the buttons" {
  set_time_limit(6m)
  tab = test_tabs.open_blank_tab()
  tab.add_touch_screen()
  tab.resize(320, 640)
  tab.visit("/")

  // Scrolling from one end of the panel or the other leaves the buttons at that edge of the window.
  is_low = each(true, false)
  if not is_low {
    tab.tap("Hold Fir")
    tab.tap("Hold Fir")
  }

  tab.tap("Earlier")
  buttons = tab.bounding_boxes(css(".shifts button"))
  expect buttons.all(box => min(box.width, box.height) >= 36.0)
  expect if is_low { buttons[0].y > 560.0 } else { buttons[0].y < 160.0 }

  for _ in 0..8 { tab.tap("Earlier") }
  wait(500ms)
  messages = tab.bounding_boxes(css(".toast"))
  expect bells(tab)[0] == "7:00" and messages.size == 3
  expect buttons.all(button => not messages.any(message => message.overlaps(button)))
  tab.tap("Later")
  expect bells(tab)[0] == "7:05"
  expect middles(tab.bounding_boxes(css(".shifts button"))) == middles(buttons)
  expect not tab.overflows_horizontally(css(".panel"))
}
