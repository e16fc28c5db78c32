// The search, when the district has set limits.
import test_tabs { BrowserTab, becomes_true, css, open_tab, wait }
import ../looking { bells, fleet, set_alarm_limit, set_window, window_of }

with test_tabs

fn open_paused() -> BrowserTab {
  tab = open_tab("/")
  tab.click("Pause")
  tab
}

fn search_to_the_end(tab: BrowserTab) {
  tab.click("Find better bells")
  expect becomes_true(2m, () => tab.is_visible("Find better bells"))
}

test "tight limits don't stall the search, and it keeps to them all the way" {
  set_time_limit(4m)
  tab = open_paused()
  set_window(tab, "Alder", "8:30", "9:00")
  for school in ["Birch", "Cedar", "Dogwood", "Elm", "Fir"] {
    set_window(tab, school, "7:30", "9:00")
  }

  set_alarm_limit(tab, 6, 30)
  always(
    () => bells(tab)[0] >= "8:30"
      and bells(tab).all(bell => "7:30" <= bell <= "9:00")
      and tab.texts(css(".figures dd"))[0] >= "6:30",
    () => search_to_the_end(tab),
  )

  expect fleet(tab)[0] == "10" and tab.is_visible("These bells need 9 fewer buses.")
}

test "the bells move for the alarm limit at once, and stay moved if the search is stopped" {
  tab = open_paused()
  set_alarm_limit(tab, 6, 45)
  first = bells(tab)
  tab.click("Find better bells")
  tab.click("Stop looking")
  expect bells(tab) == ["8:10", "8:00", "8:05", "8:35", "8:35", "8:35"]
  expect tab.count(css(".early")) == 0
  tab.click("Undo")
  expect bells(tab) == first and tab.is_visible("159 wake before 6:45.")
}

type Limit = window | hold | alarm

test "changing a limit ends the search, and is a step of its own" {
  set_time_limit(4m)
  limit = each(Limit.all)
  tab = open_paused()
  tab.click("Find better bells")
  wait(500ms)
  found = bells(tab)
  match limit {
    :window => tab.type("Elm's earliest bell", "7:05")
    :hold => tab.click("Hold Elm")
    :alarm => set_alarm_limit(tab, 6, 0)
  }

  wait(250ms)
  expect tab.is_visible("Find better bells") and bells(tab) == found
  tab.click("Undo")
  expect bells(tab) == found and window_of(tab, "Elm") == "7:00 to 9:30"
  expect tab.texts(css(".alarm-limit b")) == ["Off"]
  tab.click("Undo")
  expect fleet(tab)[0] == "11" and tab.is_disabled("Undo")
}
