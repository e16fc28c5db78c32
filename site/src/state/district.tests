import shading { vec2 }
import test_tabs { BrowserTab, css, open_tab, role, wait }
import ../looking {
  bells, drag_on_grid, drag_on_map, first_town, fleet, open_town, point_at, seats,
}
import ../rules/samples { two_schools }
import ../rules/town { hour }
import ../scene/targets { clock_of }

with test_tabs

test "a reload keeps the town" {
  tab = open_tab("/")
  tab.click("All at eight")
  tab.reload()
  expect fleet(tab)[0] == "27"
}

// The panel depends on every part of the town.
fn panel(tab: BrowserTab) -> List<Text> { tab.texts(css(".panel")) }

type Change = all_at_eight | new_town | bell | ride_limit | search | undo | redo

fn make(change: Change, tab: BrowserTab) {
  match change {
    :all_at_eight => tab.click("All at eight")
    :new_town => tab.click("New town")
    :bell => {
      tab.type("Elm's bell", "{7 * hour}")
      tab.press("enter")
    }
    :ride_limit => {
      tab.type("Ride limit", "20")
      tab.press("enter")
    }
    :search => {
      tab.click("Find better bells")
      wait(500ms)
      tab.click("Stop looking")
    }
    :undo => tab.press("ctrl+z")
    :redo => {
      tab.press("ctrl+z")
      tab.press("ctrl+shift+z")
    }
  }
}

test "after any change in the panel, a reload shows just what was there before it" {
  set_time_limit(4m)
  change = each(Change.all)
  tab = open_tab("/")
  tab.click("New town")
  make(change, tab)
  before = panel(tab)
  tab.reload()
  expect panel(tab) == before
}

test "a reload keeps what each tool has built or cleared" {
  set_time_limit(6m)
  tab = open_town()
  tab.click("Road")
  drag_on_grid(tab, [vec2(21, 1), vec2(21, 3), vec2(18, 3)])
  tab.click("Homes")
  drag_on_grid(tab, [vec2(1, 7)])
  tab.click("High")
  drag_on_grid(tab, [vec2(16, 3)])
  tab.click("Erase")
  drag_on_map(tab, [clock_of(first_town, 3)])
  before = panel(tab)
  tab.reload()
  expect panel(tab) == before and seats(tab) == "492 children have a seat." and bells(tab).size == 6
}

test "after a reload, New town still gives a town that hasn't been seen" {
  tab = open_tab("/")
  first = panel(tab)
  tab.click("New town")
  second = panel(tab)
  tab.reload()
  tab.click("New town")
  expect panel(tab) != first and panel(tab) != second
}

test "two tabs show one town, and either can undo the other's work" {
  (one, other) = (open_tab("/"), open_tab("/"))
  one.click("New town")
  new_town = panel(one)
  other.click("All at eight")
  expect panel(one) == panel(other) and bells(one).all(bell => bell == "8:00")
  one.click("Undo")
  expect panel(one) == new_town
  expect panel(one) == panel(other) and seats(one) != seats(open_tab("/", browser: "phone"))
}

test "a drag ends if another tab closes the school that it holds" {
  set_time_limit(6m)
  tab = open_town()
  point_at(tab, clock_of(first_town, 5))
  tab.pointer_down()
  tab.store(:local, "district", json.encode(Saved { town: Town {}, seed: 1 }))
  point_at(tab, clock_of(first_town, 5) + vec2(0.3, 0))
  tab.pointer_up()
  expect bells(tab).is_empty() and tab.is_disabled("Undo")
}

test "a saved town that breaks the rules gives way to the first town" {
  empty = json.encode(Saved { town: Town {}, seed: 1 })
  small = json.encode(Saved { town: two_schools(8 * hour), seed: 1 })
  damaged = each(
    empty[..40],
    empty.replace(`"exits":[[],`, `"exits":[[5],`),
    empty.replace(`"ride_limit":30`, `"ride_limit":3`),
    small.replace(`"earliest":25200`, `"earliest":30600`),
    small.replace(`"latest":34200`, `"latest":27000`),
  )

  tab = open_tab("/")
  tab.store(:local, "district", damaged)
  tab.reload()
  expect fleet(tab)[0] == "11"
}

test "a new town reads back exactly as it was saved" (number: u16) {
  town = founding.found(number)
  expect json.decode<Town>(json.encode(town)) == town
}

test "if the browser can't save the town, the page says so and goes on" {
  tab = open_tab("/")
  tab.set_storage_full(true)
  tab.click("All at eight")
  expect fleet(tab)[0] == "27" and tab.count(role(:alert)) == 1
  tab.click("Undo")
  expect fleet(tab)[0] == "11"
}

test "Undo and Redo outlast a reload" {
  set_time_limit(4m)
  tab = open_tab("/")
  tab.click("All at eight")
  at_eight = panel(tab)
  tab.click("New town")
  tab.click("New town")
  tab.reload()
  tab.click("Undo")
  tab.click("Undo")
  expect panel(tab) == at_eight and fleet(tab)[0] == "27" and bells(tab).all(it => it == "8:00")

  tab.reload()
  tab.click("Undo")
  expect fleet(tab)[0] == "11" and tab.is_disabled("Undo")
  tab.click("Redo")
  expect fleet(tab)[0] == "27"
}

test "Undo takes back the new town of a tab that has since been closed" {
  tab = open_tab("/")
  tab.click("All at eight")
  at_eight = panel(tab)
  other = open_tab("/")
  other.click("New town")
  other.close()
  tab.click("Undo")
  expect panel(tab) == at_eight and fleet(tab)[0] == "27"
  tab.click("Undo")
  expect fleet(tab)[0] == "11"
}

test "a search in one tab gives way to another tab, which can undo both changes" {
  set_time_limit(4m)
  (searching, other) = (open_tab("/"), open_tab("/"))
  for tab in [searching, other] { tab.click("Pause") }
  searching.click("Find better bells")
  wait(500ms)
  found = bells(searching)
  other.click("All at eight")
  wait(2s)
  expect panel(searching) == panel(other) and fleet(other)[0] == "27"
  other.click("Undo")
  expect bells(other) == found
  other.click("Undo")
  expect fleet(searching)[0] == "11" and searching.is_disabled("Undo")
}
