// A time that's typed into an end of a window does just what picking it from the list does.
import test_tabs { BrowserTab, css, open_tab, wait }
import ../looking { bells, drag_on_map, first_town, fleet, open_town, set_window, window_of }
import ../rules/town { bell_step, clock_text, earliest_bell, latest_bell }
import ../scene/targets { clock_of }

with test_tabs

// `BrowserTab.type` would pick an option in one go.
fn type_keys(tab: BrowserTab, keys: Str) {
  for key in keys.chars { tab.press("{key}") }
}

// Alder's window and bell, and the fleet.
fn alder(tab: BrowserTab) -> Text {
  "{window_of(tab, "Alder")}, at {bells(tab)[0]}, for {fleet(tab)[0]}"
}

test "a typed latest bell keeps the earliest, and is one step to undo" {
  set_time_limit(4m)
  tab = open_tab("/")
  tab.type("Alder's earliest bell", "8:30")
  tab.press_in("Alder's earliest bell", "tab")
  type_keys(tab, "8:45")
  tab.press("tab")
  expect alder(tab) == "8:30 to 8:45, at 8:30, for 19"
  tab.reload()
  expect alder(tab) == "8:30 to 8:45, at 8:30, for 19"
  tab.click("Undo")
  expect alder(tab) == "8:30 to 9:30, at 8:30, for 19"
  tab.click("Undo")
  expect alder(tab) == "7:00 to 9:30, at 7:30, for 11" and tab.is_disabled("Undo")
}

test "a typed latest bell moves the bell and the earliest only if it's before them" {
  set_time_limit(4m)
  tab = open_tab("/")
  tab.focus("Dogwood's latest bell")
  type_keys(tab, "8:45")
  tab.press("tab")
  expect window_of(tab, "Dogwood") == "7:00 to 8:45"
  expect bells(tab)[3] == "8:35" and fleet(tab)[0] == "11"
  tab.click("Undo")
  expect window_of(tab, "Dogwood") == "7:00 to 9:30" and tab.is_disabled("Undo")

  tab.type("Alder's earliest bell", "8:30")
  tab.focus("Alder's latest bell")
  type_keys(tab, "8:15")
  tab.press("tab")
  expect alder(tab) == "8:15 to 8:15, at 8:15, for 16"
}

// Alder's bell is inside a narrower window, and there are steps both to undo and to redo.
fn open_with_steps(browser: Str) -> BrowserTab {
  tab = open_tab("/", browser: browser)
  tab.click("Pause")
  tab.type("Alder's earliest bell", "8:35")
  set_window(tab, "Alder", "8:20", "8:50")
  tab.click("Hold Elm")
  tab.click("Undo")
  tab
}

test "every time, typed into either end, saves just the town and the steps that picking it does" {
  set_time_limit(10m)
  end = "Alder's {each("earliest", "latest")} bell"
  (typist, picker) = (open_with_steps("typist"), open_with_steps("picker"))
  before = picker.stored(:local, "district")
  for time in earliest_bell..=latest_bell by bell_step {
    for tab in [typist, picker] { tab.store(:local, "district", before) }
    picker.type(end, clock_text(time))
    typist.focus(end)
    type_keys(typist, clock_text(time))
    typist.press("tab")
    expect alder(typist) == alder(picker)
    expect typist.stored(:local, "district") == picker.stored(:local, "district")
  }
}

test "a time is taken at its last digit, however slowly it's typed, and not before" {
  set_time_limit(4m)
  (other, tab) = (open_tab("/"), open_tab("/"))
  for each_tab in [other, tab] { each_tab.click("Pause") }
  tab.type("Alder's earliest bell", "8:30")
  tab.focus("Alder's latest bell")
  for key in ["8", "shift", ":", "4"] {
    tab.press(key)
    wait(3s)
    expect bells(tab)[0] == "8:30" and window_of(other, "Alder") == "8:30 to 9:30"
    expect tab.count(css(".is-unfinished")) == 1
  }

  tab.press("5")
  expect window_of(other, "Alder") == "8:30 to 8:45" and tab.count(css(".is-unfinished")) == 0

  // The next time is a step of its own.
  type_keys(tab, "9:10")
  expect window_of(other, "Alder") == "8:30 to 9:10"
  tab.press("ctrl+z")
  expect alder(tab) == "8:30 to 8:45, at 8:30, for 19"
}

test "the start of a time is taken by Enter or by leaving, and what's no time changes nothing" {
  set_time_limit(4m)
  last_key = each("tab", "enter")
  (keys, latest) = each(("9", "9:00"), ("8:4", "8:40"), ("8:47", "9:30"), ("9:45", "9:30"))
  tab = open_tab("/")
  tab.type("Alder's earliest bell", "8:30")
  tab.focus("Alder's latest bell")
  type_keys(tab, keys)
  tab.press(last_key)
  expect alder(tab) == "8:30 to {latest}, at 8:30, for 19"
  tab.reload()
  expect alder(tab) == "8:30 to {latest}, at 8:30, for 19"
}

test "a time that's picked takes the place of one that was begun" {
  set_time_limit(4m)
  tab = open_tab("/")
  tab.type("Alder's earliest bell", "8:30")
  tab.press_in("Alder's latest bell", "8")
  tab.type("Alder's latest bell", "8:45")
  tab.press("tab")
  expect alder(tab) == "8:30 to 8:45, at 8:30, for 19"
  tab.click("Undo")
  expect window_of(tab, "Alder") == "8:30 to 9:30"
}

test "a time that was begun goes to its own school, even if the press that ends it closes one" {
  set_time_limit(6m)
  closed = each(0, 4)
  tab = open_town()
  tab.click("Erase")
  tab.press_in("Elm's latest bell", "9")
  drag_on_map(tab, [clock_of(first_town, closed)])
  expect bells(tab).size == 5 and window_of(tab, "Fir") == "7:00 to 9:30"
  expect closed == 4 or window_of(tab, "Elm") == "7:00 to 9:00"
}
