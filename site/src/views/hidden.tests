// A parent can find their child, even behind a school. The key for that is 8.
import shading { vec2 }
import test_tabs { BrowserTab, css }
import ../looking {
  bells, color_on_map, drag_on_map, first_land, first_town, is_blue, is_green, is_red, look_at_time,
  open_town, point_at, redraw, steer, take_the_keys,
}
import ../rules/commutes
import ../rules/grid { place_of }
import ../rules/plan { Plan }
import ../rules/town { clock_text, hour }
import ../scene/houses { lot_offset, place_of_home }
import ../scene/targets

with test_tabs

const north_west_story = "This child wakes at 6:34, boards bus 1 at 7:19 and rides 3 min to Alder."

fn caption(tab: BrowserTab) -> Text { tab.texts(css(".caption"))[0] }

test "a house behind Alder's clock can be read" {
  set_time_limit(6m)
  tab = open_town()
  tab.press("8")
  point_at(tab, first_land.to_map(vec2(8, 6) + lot_offset(0)))
  expect caption(tab) == north_west_story
}

// The children whose houses are behind a school, from north to south.
fn hidden_children() -> List<Size> {
  List.filled_by(first_town.children.size, number => Size(number)).filter(number => {
    at = place_of_home(first_town.children[number], first_land)
    targets.at(first_town, at) is some(:school(_) | :clock(_))
  })
}

test "every house behind a school tells its own child's morning, by mouse and by keyboard" {
  set_time_limit(10m)
  is_by_keys = each(false, true)
  tab = open_town()
  tab.press("8")
  if is_by_keys { take_the_keys(tab) }
  mornings = commutes.of(Plan(first_town))
  var ring = (33, 21)
  expect hidden_children().size == 19
  for number in hidden_children() {
    child = first_town.children[number]
    if is_by_keys {
      thirds = (place_of(child.home) + lot_offset(child.lot)) * 3
      to = (thirds.x.round().to_int_clamped(), thirds.y.round().to_int_clamped())
      steer(tab, to.0 - ring.0, to.1 - ring.1)
      ring = to
    } else {
      point_at(tab, place_of_home(child, first_land))
    }

    commute = mornings[number] else panic("each of them has a road")
    boards = "boards bus {commute.bus + 1} at {clock_text(commute.boards)}"
    expect caption(tab).starts_with("This child wakes at {clock_text(commute.wakes())}, {boards}")
  }
}

test "every house behind a school can be seen, and no school's name covers any" {
  set_time_limit(6m)
  tab = open_town()
  tab.press("8")
  look_at_time(tab, 9 * hour)
  for number in hidden_children() {
    child = first_town.children[number]
    house = place_of_home(child, first_land)
    roof = color_on_map(tab, house + vec2(0.03, -0.05))
    expect match child.level {
      :elementary => is_green(roof)
      :middle => is_blue(roof)
      :high => is_red(roof)
    }
  }

  expect tab.texts(css(".label")) == ["16 spare"]
}

test "a press behind a clock follows that child's bus, and the clock turns again afterward" {
  set_time_limit(6m)
  tab = open_town()
  tab.type("Time of day", "{6 * hour}")
  tab.press("8")
  drag_on_map(tab, [first_land.to_map(vec2(8, 6) + lot_offset(0))])
  redraw(tab)
  expect tab.attribute("Follow bus 1", "aria-pressed") == "true" and tab.is_disabled("Undo")

  tab.press("1")
  clock = targets.clock_of(first_town, 0)
  drag_on_map(tab, [clock + vec2(0, 0.4), clock + vec2(-0.4, 0)])
  expect bells(tab)[0] == "7:45" and tab.is_visible("Alder 7:45")
}
