// A time that's typed into an end of a window does just what picking it from the list does.
import test_tabs { BrowserTab, open_tab }
import ../looking { bells, fleet, window_of }

with test_tabs

// `BrowserTab.type` would pick an option in one go.
fn type_keys(tab: BrowserTab, keys: Str) {
  for key in keys.chars { tab.press("{key}") }
}

// Alder's window and bell, and the fleet.
fn alder(tab: BrowserTab) -> Text {
  "{window_of(tab, "Alder")}, at {bells(tab)[0]}, for {fleet(tab)[0]}"
}

test "a typed latest bell keeps the earliest, and is one step to undo" {
  set_time_limit(4m)
  tab = open_tab("/")
  tab.type("Alder's earliest bell", "8:30")
  tab.press_in("Alder's earliest bell", "tab")
  type_keys(tab, "8:45")
  tab.press("tab")
  expect alder(tab) == "8:30 to 8:45, at 8:30, for 19"
  tab.reload()
  expect alder(tab) == "8:30 to 8:45, at 8:30, for 19"
  tab.click("Undo")
  expect alder(tab) == "8:30 to 9:30, at 8:30, for 19"
  tab.click("Undo")
  expect alder(tab) == "7:00 to 9:30, at 7:30, for 11" and tab.is_disabled("Undo")
}

test "a typed latest bell moves the bell and the earliest only if it's before them" {
  set_time_limit(4m)
  tab = open_tab("/")
  tab.focus("Dogwood's latest bell")
  type_keys(tab, "8:45")
  tab.press("tab")
  expect window_of(tab, "Dogwood") == "7:00 to 8:45"
  expect bells(tab)[3] == "8:35" and fleet(tab)[0] == "11"
  tab.click("Undo")
  expect window_of(tab, "Dogwood") == "7:00 to 9:30" and tab.is_disabled("Undo")

  tab.type("Alder's earliest bell", "8:30")
  tab.focus("Alder's latest bell")
  type_keys(tab, "8:15")
  tab.press("tab")
  expect alder(tab) == "8:15 to 8:15, at 8:15, for 16"
}
