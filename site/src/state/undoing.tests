// Whatever becomes of a tab, the last 20 steps can be undone and redone.
import json
import random
import test_tabs { BrowserTab, open_tab, role }
import ../looking { bells, window_of }
import ../rules/samples { two_schools }
import ../rules/town { bell_step, clock_text, earliest_bell }

with test_tabs

// These tests tell towns apart by East's bell, which has 31 settings.
fn saved_town(setting: Int) -> Text {
  town = two_schools(earliest_bell + setting * bell_step)
  json.object().put("town", town).put("seed", 1).finish()
}

// The town is as the page saved it before it kept any steps.
fn open_small_town() -> BrowserTab {
  tab = open_tab("/")
  tab.store(:local, "district", saved_town(0))
  tab.reload()
  tab
}

fn set_bell(tab: BrowserTab, setting: Int) {
  tab.type("East's bell", "{earliest_bell + setting * bell_step}")
  tab.press("enter")
}

fn shows(tab: BrowserTab, setting: Int) -> Bool {
  bells(tab) == ["8:00", clock_text(earliest_bell + setting * bell_step)]
}

test "two tabs have one line of steps, however they're changed, reloaded and closed" {
  set_time_limit(4m)
  var rng = random.new(each(1..=4))
  var tabs = [open_small_town(), open_tab("/")]
  var line: List<Int> = [0], place = 0
  for _ in 0..50 {
    which = rng.below(2)
    match rng.below(8) {
      0..=2 => {
        line = line[..=place] + [(line[place] + 1 + rng.below(30)) % 31]
        place += 1
        set_bell(tabs[which], line[place])
      }
      3 | 4 => {
        tabs[which].press("ctrl+z")
        place = max(place - 1, 0)
      }
      5 => {
        tabs[which].press("ctrl+shift+z")
        place = min(place + 1, line.size - 1)
      }
      6 => tabs[which].reload()
      else => {
        tabs[which].close()
        tabs[which] = open_tab("/")
      }
    }

    for tab in tabs {
      expect shows(tab, line[place])
      expect (tab.is_enabled("Undo"), tab.is_enabled("Redo")) == (place > 0, place < line.size - 1)
    }
  }
}

test "a reload keeps 20 steps each way" {
  set_time_limit(4m)
  (label, stride) = each(("Undo", -1), ("Redo", 1))
  tab = open_small_town()
  for step in 1..=44 { set_bell(tab, step % 31) }
  for _ in 0..22 { tab.click("Undo") }
  tab.reload()
  for step in 1..=20 {
    tab.click(label)
    expect shows(tab, (22 + step * stride) % 31)
  }
}

test "a town that was saved before there were limits has its steps, and no limits" {
  towns = [1, 2, 3].map(setting => json.encode(two_schools(earliest_bell + setting * bell_step)))
  saved = (
    `{"town":` + towns[1] + `,"seed":1,"earlier":[` + towns[0] + `],"later":[` + towns[2] + "]}"
  )
    .replace(`,"window":{"earliest":25200,"latest":34200}`, "")
    .replace(`,"alarm_limit":null`, "")
  expect not saved.contains("window") and not saved.contains("alarm")

  tab = open_tab("/")
  tab.store(:local, "district", saved)
  tab.reload()
  for (label, setting) in [("Undo", 1), ("Redo", 2), ("Redo", 3)] {
    tab.click(label)
    expect shows(tab, setting) and window_of(tab, "East") == "7:00 to 9:30"
    expect tab.attribute("Nobody up before", "aria-valuetext") == "Off"
  }
}

test "a tab that's left to itself can undo 200 changes" {
  set_time_limit(6m)
  tab = open_small_town()
  for step in 1..=201 { set_bell(tab, step % 31) }
  for _ in 0..200 { tab.click("Undo") }
  expect shows(tab, 1) and tab.is_disabled("Undo")
}

test "a tab that has slept through another's change doesn't erase it" {
  tab = open_small_town()
  set_bell(tab, 1)
  tab.store(:local, "district", saved_town(7), is_heard: false)
  set_bell(tab, 2)
  expect shows(tab, 2)
  tab.click("Undo")
  expect shows(tab, 7)
}

// Fills the browser's storage, all but this many bytes.
fn leave_room(tab: BrowserTab, bytes: Int) {
  tab.store(:local, "filler", "x".repeat(5 * 1024 * 1024 - bytes))
}

test "a browser that's short of room keeps the town, and as many of the latest steps as fit" {
  set_time_limit(4m)
  room_for = each(0, 1, 5)
  tab = open_small_town()
  leave_room(tab, saved_town(0).size * (2 * room_for + 3) / 2)
  for step in 1..=8 { set_bell(tab, step) }
  expect tab.count(role(:alert)) == 0
  tab.reload()
  for step in 0..room_for {
    expect shows(tab, 8 - step)
    tab.click("Undo")
  }

  expect shows(tab, 8 - room_for) and tab.is_disabled("Undo")
}

test "when it's short of room, the steps to undo are older than those to redo, and go first" {
  tab = open_small_town()
  leave_room(tab, saved_town(0).size * 7 / 2)
  for step in 1..=8 { set_bell(tab, step) }
  for _ in 0..3 { tab.click("Undo") }
  tab.reload()
  expect shows(tab, 5) and tab.is_disabled("Undo")
  for _ in 0..2 { tab.click("Redo") }
  expect shows(tab, 7) and tab.is_disabled("Redo")
}
