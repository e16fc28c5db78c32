// Each tool has to change the thing that it's used on, and nothing else.
import shading { vec2 }
import test_tabs { BrowserTab, css }
import ../looking {
  bells, drag_on_grid, drag_on_map, first_land, first_town, open_town, point_at, seats,
}
import ../rules/grid { place_of }
import ../rules/town { Lot }
import ../scene/houses { place_of_home }
import ../scene/targets { clock_of, site_of }

with test_tabs

fn has_house(tab: BrowserTab, home: Junction, lot: Lot) -> Bool {
  point_at(tab, first_land.to_map(place_of(home) + houses.lot_offset(lot)))
  tab.has_text(css(".caption"), "This child")
}

test "only the clock that's turned moves its bell, and it stops at half past nine" {
  set_time_limit(6m)
  tab = open_town()
  clock = clock_of(first_town, 4)
  around = [vec2(0, 0.4), vec2(-0.4, 0), vec2(0, -0.4), vec2(0.4, 0)].map(it => clock + it)
  drag_on_map(tab, around + around)
  expect bells(tab) == ["7:30", "8:00", "8:00", "8:35", "9:30", "8:35"]
}

test "each school's tool opens a school for that age, until the town has nine" {
  set_time_limit(6m)
  tab = open_town()
  for row, tool in ["Middle", "Elementary", "High", "Middle"] {
    tab.click(tool)
    drag_on_grid(tab, [vec2(0, F32(row) * 2)])
  }

  expect tab.texts(css(".bells small"))[6..] == ["Middle", "Elementary", "High"]
  expect tab.is_visible("The town has all the schools that it can run.")
}

test "a school that's dragged moves the families where it lands, and not those that it passes" {
  set_time_limit(6m)
  tab = open_town()
  (passed, landed_on) = (first_town.children[400], first_town.children[100])
  labels = tab.bounding_boxes(css(".label"))
  places = [passed.home, landed_on.home].map(home => first_land.to_map(place_of(home)))
  drag_on_map(tab, ([site_of(first_town, 2)] + places).map(at => at - vec2(0, 0.3)))
  expect has_house(tab, passed.home, passed.lot) and seats(tab).starts_with("482 children")
  moved = tab.bounding_boxes(css(".label"))
  for school in 0..6 {
    expect (moved[school].x != labels[school].x) == (school == 2)
  }

  new_home = building.with_school_moved(first_town, 2, landed_on.home).children[100].home
  expect has_house(tab, new_home, landed_on.lot)
  tab.click("Undo")
  expect not has_house(tab, new_home, landed_on.lot) and tab.is_disabled("Undo")
}

test "the eraser clears the house that it's on, and Undo brings it back" {
  set_time_limit(6m)
  tab = open_town()
  [before, child, after] = first_town.children[99..102] else panic("that's three children")
  tab.click("Erase")
  drag_on_map(tab, [place_of_home(child, first_land)])
  tab.click("Turn")
  expect [before, child, after].map(it => has_house(tab, it.home, it.lot)) == [true, false, true]
  tab.click("Undo")
  expect has_house(tab, child.home, child.lot)
}

test "the eraser closes the school whose clock is in front, and not the one behind it" {
  set_time_limit(6m)
  tab = open_town()
  tab.click("High")
  drag_on_grid(tab, [place_of(first_town.schools[0].site) + vec2(0, 1)])
  tab.click("Erase")

  // Ginkgo's clock covers Alder's door.
  drag_on_map(tab, [site_of(first_town, 0) - vec2(0, 0.2)])
  expect tab.has_text(css(".bells"), "Alder") and not tab.has_text(css(".bells"), "Ginkgo")
}

test "the eraser clears the houses that it's dragged over, even behind a school's clock" {
  set_time_limit(6m)
  tab = open_town()
  behind = place_of(first_town.schools[0].site - grid.columns)
  tab.click("Erase")

  // There's a house at each end of this drag, and two more between them.
  drag_on_grid(tab, [behind + vec2(-0.7, -0.3), behind + vec2(0.7, -0.3)])
  expect seats(tab) == "478 children have a seat. 6 have no road to school."
}

test "a quick drag of the Homes tool fills every corner on its way" {
  set_time_limit(6m)
  tab = open_town()
  tab.click("Homes")
  drag_on_grid(tab, [vec2(0, 0), vec2(0, 5)])
  expect seats(tab) == "482 children have a seat. 30 have no road to school."
}

test "a tool that's dragged does the same whether the pointer is quick or slow" {
  set_time_limit(10m)
  (label, from, to) = each(
    ("Road", vec2(21, 1), vec2(21, 7)),
    ("Homes", vec2(9, 7), vec2(15, 7)),
    ("Erase", vec2(20.7, -0.7), vec2(20.7, 1)),
  )

  tab = open_town()
  before = seats(tab)
  tab.click(label)
  drag_on_grid(tab, List.filled_by(7, step => from.mix(to, F32(step) / 6)))
  slowly = seats(tab)
  tab.click("Undo")
  drag_on_grid(tab, [from, to])
  expect seats(tab) == slowly and slowly != before
}
