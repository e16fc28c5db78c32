// The search, when the district has set limits.
import test_tabs { BrowserTab, becomes_true, css, open_tab, wait }
import ../looking { bells, fleet, open_with, set_alarm_limit, set_window, window_of }
import ../rules/samples { winding_town }
import ../rules/town { hour }

with test_tabs

fn open_paused() -> BrowserTab {
  tab = open_tab("/")
  tab.click("Pause")
  tab
}

fn search_to_the_end(tab: BrowserTab) {
  tab.click("Find better bells")
  expect becomes_true(2m, () => tab.is_visible("Find better bells"))
}

fn hold(tab: BrowserTab, schools: [Str]) {
  for school in schools { tab.click("Hold {school}") }
}

fn open_with_only_alder_free(latest: Str) -> BrowserTab {
  tab = open_paused()
  hold(tab, ["Birch", "Cedar", "Dogwood", "Elm", "Fir"])
  tab.type("Alder's latest bell", latest)
  set_alarm_limit(tab, 6, 30)
  tab
}

const fewest = "That's the fewest within these limits."

test "a bell moves for the alarm limit even if that costs buses, and no further unless it saves one" {
  tab = open_with_only_alder_free("9:00")
  search_to_the_end(tab)
  expect bells(tab) == ["7:55", "8:00", "8:00", "8:35", "8:35", "8:35"]
  expect tab.texts(css(".figures dd"))[0] == "6:33"
  expect tab.is_visible("Bells moved for the alarm limit. They need 16 buses. {fewest}")
  tab.click("Undo")
  expect bells(tab)[0] == "7:30" and fleet(tab)[0] == "11"
  expect window_of(tab, "Alder") == "7:00 to 9:00" and tab.is_visible("100 wake before 6:30.")
}

test "moving for the alarm limit and then saving buses is one step, and the final fleet is told" {
  tab = open_with_only_alder_free("9:30")
  search_to_the_end(tab)
  expect bells(tab)[0] >= "9:15" and fleet(tab)[0] == "11"
  expect tab.is_visible("Bells moved for the alarm limit. They need 11 buses. {fewest}")
  tab.click("Undo")
  expect bells(tab)[0] == "7:30" and tab.is_visible("100 wake before 6:30.")
}

test "a school that can't meet the alarm limit goes to its latest bell, and a second search leaves it" {
  tab = open_with_only_alder_free("7:45")
  search_to_the_end(tab)
  expect bells(tab)[0] == "7:45"
    and fleet(tab)[0] == "15"
    and tab.is_visible("15 wake before 6:30.")
  search_to_the_end(tab)
  expect bells(tab)[0] == "7:45"
  expect tab.is_visible("No bells that it tried need fewer buses. {fewest}")
  tab.click("Undo")
  expect bells(tab)[0] == "7:30"
}

test "a fleet of one is a bus" {
  tab = open_with(winding_town(0, 7 * hour))
  set_alarm_limit(tab, 8, 0)
  search_to_the_end(tab)
  expect tab.is_visible("Bells moved for the alarm limit. They need 1 bus. {fewest}")
}

test "it finds the one best of 195 sets" {
  tab = open_paused()
  hold(tab, ["Alder", "Birch", "Dogwood", "Elm"])
  set_window(tab, "Cedar", "8:00", "9:10")
  set_window(tab, "Fir", "8:00", "9:00")
  search_to_the_end(tab)
  expect bells(tab) == ["7:30", "8:00", "9:10", "8:35", "8:35", "8:10"] and fleet(tab)[0] == "9"
  expect tab.is_visible("These bells need 2 fewer buses. {fewest}")
}

test "tight limits don't stall the search, and it keeps to them all the way" {
  set_time_limit(4m)
  tab = open_paused()
  set_window(tab, "Alder", "8:30", "9:00")
  for school in ["Birch", "Cedar", "Dogwood", "Elm", "Fir"] {
    set_window(tab, school, "7:30", "9:00")
  }

  set_alarm_limit(tab, 6, 30)
  always(
    () => bells(tab)[0] >= "8:30"
      and bells(tab).all(bell => "7:30" <= bell <= "9:00")
      and tab.texts(css(".figures dd"))[0] >= "6:30",
    () => search_to_the_end(tab),
  )

  expect fleet(tab)[0] == "10" and tab.is_visible("These bells need 9 fewer buses.")
}

test "the bells move for the alarm limit at once, and stay moved if the search is stopped" {
  tab = open_paused()
  set_alarm_limit(tab, 6, 45)
  first = bells(tab)
  tab.click("Find better bells")
  tab.click("Stop looking")
  expect bells(tab) == ["8:10", "8:00", "8:05", "8:35", "8:35", "8:35"]
  expect tab.count(css(".early")) == 0
  tab.click("Undo")
  expect bells(tab) == first and tab.is_visible("159 wake before 6:45.")
}

type Limit = window | hold | alarm

test "changing a limit ends the search, and is a step of its own" {
  set_time_limit(4m)
  limit = each(Limit.all)
  tab = open_paused()
  tab.click("Find better bells")
  wait(500ms)
  found = bells(tab)
  match limit {
    :window => tab.type("Elm's earliest bell", "7:05")
    :hold => tab.click("Hold Elm")
    :alarm => set_alarm_limit(tab, 6, 0)
  }

  wait(250ms)
  expect tab.is_visible("Find better bells") and bells(tab) == found
  tab.click("Undo")
  expect bells(tab) == found and window_of(tab, "Elm") == "7:00 to 9:30"
  expect tab.texts(css(".alarm-limit b")) == ["Off"]
  tab.click("Undo")
  expect fleet(tab)[0] == "11" and tab.is_disabled("Undo")
}
