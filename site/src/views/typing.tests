// A time that's typed into an end of a window does just what picking it from the list does.
import test_tabs { BrowserTab, open_tab }
import ../looking { bells, fleet, set_window, window_of }
import ../rules/town { bell_step, clock_text, earliest_bell, latest_bell }

with test_tabs

// `BrowserTab.type` would pick an option in one go.
fn type_keys(tab: BrowserTab, keys: Str) {
  for key in keys.chars { tab.press("{key}") }
}

// Alder's window and bell, and the fleet.
fn alder(tab: BrowserTab) -> Text {
  "{window_of(tab, "Alder")}, at {bells(tab)[0]}, for {fleet(tab)[0]}"
}

test "a typed latest bell keeps the earliest, and is one step to undo" {
  set_time_limit(4m)
  tab = open_tab("/")
  tab.type("Alder's earliest bell", "8:30")
  tab.press_in("Alder's earliest bell", "tab")
  type_keys(tab, "8:45")
  tab.press("tab")
  expect alder(tab) == "8:30 to 8:45, at 8:30, for 19"
  tab.reload()
  expect alder(tab) == "8:30 to 8:45, at 8:30, for 19"
  tab.click("Undo")
  expect alder(tab) == "8:30 to 9:30, at 8:30, for 19"
  tab.click("Undo")
  expect alder(tab) == "7:00 to 9:30, at 7:30, for 11" and tab.is_disabled("Undo")
}

test "a typed latest bell moves the bell and the earliest only if it's before them" {
  set_time_limit(4m)
  tab = open_tab("/")
  tab.focus("Dogwood's latest bell")
  type_keys(tab, "8:45")
  tab.press("tab")
  expect window_of(tab, "Dogwood") == "7:00 to 8:45"
  expect bells(tab)[3] == "8:35" and fleet(tab)[0] == "11"
  tab.click("Undo")
  expect window_of(tab, "Dogwood") == "7:00 to 9:30" and tab.is_disabled("Undo")

  tab.type("Alder's earliest bell", "8:30")
  tab.focus("Alder's latest bell")
  type_keys(tab, "8:15")
  tab.press("tab")
  expect alder(tab) == "8:15 to 8:15, at 8:15, for 16"
}

// Alder's bell is inside a narrower window, and there are steps both to undo and to redo.
fn open_with_steps(browser: Str) -> BrowserTab {
  tab = open_tab("/", browser: browser)
  tab.click("Pause")
  tab.type("Alder's earliest bell", "8:35")
  set_window(tab, "Alder", "8:20", "8:50")
  tab.click("Hold Elm")
  tab.click("Undo")
  tab
}

test "every time, typed into either end, saves just the town and the steps that picking it does" {
  set_time_limit(10m)
  end = "Alder's {each("earliest", "latest")} bell"
  (typist, picker) = (open_with_steps("typist"), open_with_steps("picker"))
  before = picker.stored(:local, "district")
  for time in earliest_bell..=latest_bell by bell_step {
    for tab in [typist, picker] { tab.store(:local, "district", before) }
    picker.type(end, clock_text(time))
    typist.focus(end)
    type_keys(typist, clock_text(time))
    typist.press("tab")
    expect alder(typist) == alder(picker)
    expect typist.stored(:local, "district") == picker.stored(:local, "district")
  }
}
