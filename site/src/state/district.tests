import shading { vec2 }
import test_tabs { BrowserTab, css, open_tab, wait }
import ../looking { bells, drag_on_grid, drag_on_map, first_town, fleet, open_town, seats }
import ../rules/town { hour }
import ../scene/targets { clock_of }

with test_tabs

test "a reload keeps the town" {
  tab = open_tab("/")
  tab.click("All at eight")
  tab.reload()
  expect fleet(tab)[0] == "27"
}

// The panel depends on every part of the town.
fn panel(tab: BrowserTab) -> List<Text> { tab.texts(css(".panel")) }

type Change = all_at_eight | new_town | bell | ride_limit | search | undo | redo

fn make(change: Change, tab: BrowserTab) {
  match change {
    :all_at_eight => tab.click("All at eight")
    :new_town => tab.click("New town")
    :bell => {
      tab.type("Elm's bell", "{7 * hour}")
      tab.press("enter")
    }
    :ride_limit => {
      tab.type("Ride limit", "20")
      tab.press("enter")
    }
    :search => {
      tab.click("Find better bells")
      wait(500ms)
      tab.click("Stop looking")
    }
    :undo => tab.press("ctrl+z")
    :redo => {
      tab.press("ctrl+z")
      tab.press("ctrl+shift+z")
    }
  }
}

test "after any change in the panel, a reload shows just what was there before it" {
  set_time_limit(4m)
  change = each(Change.all)
  tab = open_tab("/")
  tab.click("New town")
  make(change, tab)
  before = panel(tab)
  tab.reload()
  expect panel(tab) == before
}

test "a reload keeps what each tool has built or cleared" {
  set_time_limit(6m)
  tab = open_town()
  tab.click("Road")
  drag_on_grid(tab, [vec2(21, 1), vec2(21, 3), vec2(18, 3)])
  tab.click("Homes")
  drag_on_grid(tab, [vec2(1, 7)])
  tab.click("High")
  drag_on_grid(tab, [vec2(16, 3)])
  tab.click("Erase")
  drag_on_map(tab, [clock_of(first_town, 3)])
  before = panel(tab)
  tab.reload()
  expect panel(tab) == before and seats(tab) == "492 children have a seat." and bells(tab).size == 6
}
