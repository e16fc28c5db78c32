import test_tabs { BrowserTab, becomes_true, css, open_tab, wait }
import ../looking { bells, first_town, fleet, open_with }
import ../rules/grid { columns }
import ../rules/samples { winding_town }
import ../rules/town { Child, Town, hour, minute }

with test_tabs

test "the panel says what the first plan costs" {
  tab = open_tab("/")
  expect fleet(tab) == ["11", "buses for 27 runs", "27 if every school starts at eight"]
  expect tab.count(css(".pips svg")) == 27 and tab.count(css(".pips .yellow")) == 11
  expect tab.texts(css(".figures dd")) == ["6:08", "7:04", "30 min"]
  expect tab.texts(css(".seats")) == ["482 children have a seat. 6 have no road to school."]
  expect tab.texts(css(".bells b")) == ["7:30", "8:00", "8:00", "8:35", "8:35", "8:35"]
}

test "when every school starts at eight, each run needs its own bus" {
  tab = open_tab("/")
  tab.click("All at eight")
  expect fleet(tab)[0] == "27" and tab.texts(css(".bells b")).all(bell => bell == "8:00")
}

test "an earlier bell frees buses, and wakes its children that much sooner" {
  tab = open_tab("/")
  tab.click("All at eight")
  before = tab.texts(css(".figures dd"))[0]
  tab.type("Alder's bell", "{7 * hour}")
  expect tab.texts(css(".bells b"))[0] == "7:00" and fleet(tab)[0] == "19"
  expect (before, tab.texts(css(".figures dd"))[0]) == ("6:38", "5:38")
}

test "a tighter ride limit takes more runs" {
  tab = open_tab("/")
  tab.type("Ride limit", "20")
  expect fleet(tab)[1] == "buses for 32 runs" and tab.texts(css(".figures dd"))[2] == "20 min"
}

test "a ride that's over the limit because of a long drive is shown, and is rounded up" {
  tab = open_tab("/")
  tab.type("Ride limit", "10")

  // It takes 17 minutes 30 seconds.
  expect tab.texts(css(".figures dd"))[2] == "18 min"
}

test "a child whose ride takes just the limit isn't over it, and one who's a block farther is" {
  // Twenty blocks take 15 minutes.
  town = Town { ..winding_town(0, 8 * hour), ride_limit: 15 }
  at_limit = open_with(Town { ..town, children: [Child { home: 20, lot: 0, level: :high }] })
  expect at_limit.texts(css(".figures dd"))[2] == "15 min"
  expect not at_limit.has_text(css(".panel"), "too far")
  over = open_with(Town { ..town, children: [Child { home: 21, lot: 0, level: :high }] })
  expect over.is_visible("1 lives too far away for the ride limit.")
}

test "a slider moves only its own bell, and each slide is a step to undo" {
  tab = open_tab("/")
  tab.type("Elm's bell", "{9 * hour + 30 * minute}")
  tab.type("Ride limit", "20")
  tab.type("Birch's bell", "{7 * hour + 5 * minute}")
  expect bells(tab) == ["7:30", "7:05", "8:00", "8:35", "9:30", "8:35"]

  tab.click("Undo")
  expect bells(tab)[1] == "8:00" and tab.value("Ride limit") == "20"
  tab.click("Undo")
  expect bells(tab)[4] == "9:30" and tab.value("Ride limit") == "30"
  tab.click("Undo")
  expect bells(tab)[4] == "8:35" and tab.is_disabled("Undo")
}

test "the search for better bells saves buses, and is one step to undo" {
  set_time_limit(4m)
  tab = open_tab("/")
  tab.click("Pause")
  tab.click("Find better bells")
  expect becomes_true(2m, () => tab.is_visible("Find better bells"))
  buses = fleet(tab)[0].to_int() else panic("the fleet is a number")
  expect buses == 8 and tab.is_visible("These bells need 3 fewer buses.")
  tab.click("Undo")
  expect fleet(tab)[0] == "11" and tab.is_disabled("Undo")
}

test "the search gives way to someone who moves a bell" {
  set_time_limit(4m)
  tab = open_tab("/")
  tab.click("Pause")
  tab.click("Find better bells")
  wait(500ms)
  expect tab.is_visible("Stop looking")
  tab.click("All at eight")
  wait(5s)
  expect tab.is_visible("Find better bells") and fleet(tab)[0] == "27"
}

test "bells that the search has found aren't lost by asking for a new town and undoing that" {
  set_time_limit(4m)
  tab = open_tab("/")
  tab.click("Pause")
  tab.click("Find better bells")
  wait(500ms)
  found = bells(tab)
  tab.click("New town")
  tab.click("Undo")
  expect bells(tab) == found
}

type Interruption = none_at_all | stop | all_at_eight | new_town | bell | ride_limit

test "however the search is interrupted, Undo takes back that change and then the search's" {
  set_time_limit(4m)
  interruption = each(Interruption.all)
  tab = open_tab("/")
  tab.click("Pause")
  first = bells(tab)
  tab.click("Find better bells")
  wait(500ms)
  found = bells(tab)
  match interruption {
    :none_at_all => {}
    :stop => tab.click("Stop looking")
    :all_at_eight => tab.click("All at eight")
    :new_town => tab.click("New town")
    :bell => tab.type("Elm's bell", "{7 * hour}")
    :ride_limit => tab.type("Ride limit", "20")
  }

  if interruption is not :none_at_all | :stop { tab.click("Undo") }
  expect bells(tab) == found and found != first and tab.value("Ride limit") == "30"
  tab.click("Undo")
  wait(5s)
  expect bells(tab) == first and tab.is_disabled("Undo")
  tab.click("Redo")
  expect bells(tab) == found
}

// The bells are in minutes after seven, and each is a step to undo.
fn open_with_bells(minutes: [Int]) -> BrowserTab {
  tab = open_tab("/")
  tab.click("Pause")
  for number, name in ["Alder", "Birch", "Cedar", "Dogwood", "Elm", "Fir"] {
    tab.type("{name}'s bell", "{7 * hour + minutes[number] * minute}")
    tab.press("enter")
  }

  tab
}

test "a search that saves no bus leaves the bells and Undo alone, whether or not it's stopped" {
  set_time_limit(4m)
  is_stopped = each(false, true)
  tab = open_with_bells([0, 100, 60, 25, 65, 40])
  mine: List<Text> = ["7:00", "8:40", "8:00", "7:25", "8:05", "7:40"]
  always(
    () => bells(tab) == mine and fleet(tab)[0] == "8",
    () => {
      tab.click("Find better bells")
      wait(500ms)
      if is_stopped { tab.click("Stop looking") }
      expect becomes_true(2m, () => tab.is_visible("Find better bells"))
    },
  )

  expect tab.is_visible("No bells that it tried need fewer buses.") == not is_stopped
  tab.click("Undo")
  expect bells(tab) == mine[..5] + ["8:35"]
}

test "the Ride limit slider stays put as it's dragged" {
  set_time_limit(4m)
  tab = open_tab("/")
  tab.resize(1300, 800)
  at_thirty = tab.bounding_box("Ride limit")
  for limit in [15, 10] {
    tab.type("Ride limit", "{limit}")
    expect tab.bounding_box("Ride limit") == at_thirty
  }
}

// Every lot along a winding road has a child, so a tight limit takes hundreds of buses.
fn crowded_town() -> Town {
  var town = winding_town(12, 8 * hour)
  town.children =
    List.filled_by(4 * 12 * columns, n => Child { home: 1 + n / 4, lot: n % 4, level: :high })
  town
}

fn slider_tops(tab: BrowserTab) -> List<F64> {
  top = tab.bounding_box(css("h1")).y
  tab.bounding_boxes(css(".panel input")).map(box => box.y - top)
}

test "no slider moves with the fleet or those over the limit, and every little bus is in view" {
  set_time_limit(8m)
  (width, height) = each((1300, 800), (320, 640))
  tab = open_with(each(first_town, winding_town(0, 8 * hour), crowded_town()))
  tab.resize(width, height)
  before = slider_tops(tab)
  for limit in [10, 15, 45] {
    tab.type("Ride limit", "{limit}")
    expect slider_tops(tab) == before
    (pips, last) = (tab.bounding_box(css(".pips")), tab.bounding_box(css(".pips > :last-child")))
    expect last.height > 1.0 and last.y + last.height <= pips.y + pips.height + 0.5
    expect not tab.overflows_horizontally(css(".panel"))
  }

  tab.click("All at eight")
  expect slider_tops(tab) == before
}
