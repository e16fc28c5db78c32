import test_tabs { BrowserTab, css, open_tab, wait }
import ../looking { drag_on_map, first_land, first_town, open_town, open_with, redraw }
import ../rules/commutes
import ../rules/founding
import ../rules/plan { Plan }
import ../rules/samples { winding_town }
import ../scene/houses { place_of_home }

with test_tabs

test "the schedule has a row for each bus, and a bar for each run in its school's color" {
  tab = open_tab("/")
  expect tab.count(css(".duty")) == 11 and tab.count(css(".run")) == 27
  expect tab.count(css(".run.level-high")) == 8
  expect tab.texts(css(".hour")) == ["6:00", "7:00", "8:00", "9:00"]
  tab.click("All at eight")
  expect tab.count(css(".duty")) == 27 and tab.count(css(".run")) == 27
}

test "bars and bells stand at their times of day" {
  set_time_limit(4m)
  tab = open_tab("/")
  (chart, bar) = (tab.bounding_box(css(".schedule")), tab.bounding_boxes(css(".run"))[0])
  run = Plan(founding.found(district.first_seed)).runs[0]
  day_begins = 5 * hour + 30 * 60
  per_second = chart.width / F64(day_ends - day_begins)
  expect (bar.x - chart.x - F64(run.start - day_begins) * per_second).abs() < 1.0
  expect (bar.width - F64(run.route.seconds) * per_second).abs() < 1.0
  expect (tab.bounding_boxes(css(".bell"))[0].x - chart.x - 7200.0 * per_second).abs() < 1.0
}

test "each row has its own bus's runs, in order" {
  tab = open_tab("/")
  plan = Plan(founding.found(district.first_seed))
  for bus, duty in plan.duties {
    for place, number in duty {
      // A row's first bar is the line that joins its runs.
      bar = css(".duty[aria-label='Follow bus {bus + 1}'] > :nth-child({place + 2})")
      level = plan.town.schools[plan.runs[number].school].level
      expect tab.attribute(bar, "class") == "run level-{level.name}"
    }
  }
}

test "a bus that's followed is let go when the plan no longer has it" {
  tab = open_tab("/")
  tab.click("All at eight")
  tab.click("Follow bus 27")
  expect tab.count(css(".duty[aria-pressed=true]")) == 1
  tab.click("Undo")
  expect tab.count(css(".duty[aria-pressed=true]")) == 0 and tab.count(css(".has-spotlight")) == 0
}

test "a run that has to start before half past five can be watched from its start" {
  // It's 137 blocks to school, so the bus is at the child's corner at 5:12.
  tab = open_with(winding_town(6, 7 * hour))
  tab.type("Time of day", "{5 * hour + 12 * 60}")
  expect tab.texts(css(".time")) == ["5:12"]
  expect tab.texts(css(".hour")) == ["5:00", "6:00", "7:00", "8:00", "9:00"]

  // With a later bell the day begins at half past five again, and so does the clock.
  tab.click("All at eight")
  expect tab.texts(css(".time")) == ["5:30"] and tab.count(css(".hour")) == 4
}

fn is_in_sight(tab: BrowserTab, target: Str) -> Bool {
  (rows, box) = (tab.bounding_box(css(".duties")), tab.bounding_box(target))
  rows.x <= box.x and rows.y - 1.0 <= box.y and box.y + box.height <= rows.y + rows.height + 1.0
}

test "the row of bus 18 can be found by its number and pressed, on a desk and a phone" {
  set_time_limit(4m)
  (width, height) = each((1300, 800), (320, 640))
  tab = open_tab("/")
  tab.resize(width, height)
  chart_height = tab.bounding_box(css(".timeline")).height
  tab.type("Ride limit", "10")
  expect tab.texts(css(".duty b")) == List.filled_by(26, bus => "{bus + 1}")
  expect tab.bounding_boxes(css(".duty")).all(row => row.height >= 24.0)
  expect tab.bounding_box(css(".timeline")).height == chart_height

  number = css(".duty b", text: "18")
  expect not is_in_sight(tab, number)
  tab.scroll_by(css(".duties"), 0.0, 16.0 * 24.0)
  wait(500ms)
  expect is_in_sight(tab, number)
  tab.click(number)
  expect tab.texts(css(".duty[aria-pressed=true]")) == ["18"] and is_in_sight(tab, number)
  expect not tab.overflows_horizontally(css("html"))
}

test "following a bus from the map brings its row into sight" {
  set_time_limit(6m)
  tab = open_town()
  mornings = commutes.of(Plan(first_town))
  for bus in [10, 0] {
    child = mornings.find_where(it => it?.bus == bus) else panic("every bus has a rider")
    expect not is_in_sight(tab, "Follow bus {bus + 1}")
    drag_on_map(tab, [place_of_home(first_town.children[child], first_land)])
    redraw(tab)
    expect tab.attribute("Follow bus {bus + 1}", "aria-pressed") == "true"
    expect is_in_sight(tab, "Follow bus {bus + 1}")
  }
}
