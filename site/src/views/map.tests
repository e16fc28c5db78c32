import shading { Vec2, vec2 }
import test_tabs { BrowserTab, css }
import ../looking {
  bells, color_on_grid, color_on_map, drag_on_grid, drag_on_map, first_land, first_town, fleet,
  is_yellow, look_at_time, open_town, pixel_of, point_at, redraw, seats, steer, take_the_keys,
}
import ../rules/grid
import ../rules/plan { Plan }
import ../rules/town { hour, minute }
import ../scene/houses
import ../scene/targets { clock_of, site_of }

with test_tabs

const first_seats = "482 children have a seat. 6 have no road to school."

test "turning a clock moves its bell, as far as seven, and one Undo takes back the whole turn" {
  set_time_limit(6m)
  tab = open_town()
  clock = clock_of(first_town, 0)
  around = [vec2(0, 0.4), vec2(-0.4, 0), vec2(0, -0.4), vec2(0.4, 0)].map(it => clock + it)
  drag_on_map(tab, around)
  expect bells(tab)[0] == "8:15" and tab.texts(css(".label"))[0] == "Alder 8:15"

  drag_on_map(tab, around.reversed() + around.reversed())
  expect bells(tab)[0] == "7:00"
  tab.click("Undo")
  expect bells(tab)[0] == "8:15"
  tab.click("Undo")
  expect bells(tab)[0] == "7:30" and tab.is_disabled("Undo")
  tab.click("Redo")
  expect bells(tab)[0] == "8:15"
}

test "a road to the hamlet is drawn, and gives its children seats until it's erased" {
  set_time_limit(6m)
  tab = open_town()
  tab.click("Road")
  drag_on_grid(tab, [vec2(21, 1), vec2(21, 3), vec2(18, 3)])
  expect seats(tab) == "488 children have a seat."
  look_at_time(tab, 5 * hour + 1800)
  expect color_on_grid(tab, 21, 1.5).g < 35

  tab.click("Erase")
  drag_on_grid(tab, [vec2(20.8, 2.5), vec2(21.2, 2.5)])
  expect seats(tab) == first_seats
}

test "a school that's dragged off the roads strands its children" {
  set_time_limit(6m)
  tab = open_town()
  drag_on_map(tab, [site_of(first_town, 0) - vec2(0, 0.3), first_land.to_map(vec2(1, 4.7))])
  teenagers = first_town.children.count(child => child.level == :high)
  expect seats(tab).ends_with("{teenagers + 4} have no road to school.")
}

test "a new school opens at eight where it's placed, but not in the river" {
  set_time_limit(6m)
  tab = open_town()
  tab.click("High")
  drag_on_grid(tab, [vec2(12, 4)])
  expect tab.is_visible("That's too near the river to build on.") and bells(tab).size == 6

  drag_on_grid(tab, [vec2(21, 1)])
  expect tab.texts(css(".label"))[6] == "Ginkgo 8:00"
  expect tab.attribute("Turn", "aria-pressed") == "true"
}

test "the eraser closes a school, or clears one home" {
  set_time_limit(6m)
  tab = open_town()
  tab.click("Erase")
  drag_on_map(tab, [clock_of(first_town, 3)])
  expect bells(tab).size == 5
    and not tab.has_text(css(".bells"), "Dogwood")
    and seats(tab) == first_seats
  drag_on_map(tab, [houses.place_of_home(first_town.children[0], first_land)])
  expect seats(tab).starts_with("481 children")
}

test "new homes have seats if they're on a road" {
  set_time_limit(6m)
  tab = open_town()
  tab.click("Homes")
  drag_on_grid(tab, [vec2(1, 7), vec2(1, 6)])
  expect seats(tab) == "486 children have a seat. 10 have no road to school."
}

test "a new town replaces this one, until it's undone" {
  set_time_limit(6m)
  tab = open_town()
  tab.click("New town")
  expect seats(tab) != first_seats
  tab.click("Undo")
  expect seats(tab) == first_seats
}

test "zooming and dragging open ground move the map, and leave the town alone" {
  set_time_limit(6m)
  tab = open_town()
  first = tab.bounding_boxes(css(".label"))[0]
  tab.click("Zoom in")
  zoomed = tab.bounding_boxes(css(".label"))[0]
  tab.point_at(css("canvas"), 600.0, 300.0)
  tab.pointer_down()
  tab.point_at(css("canvas"), 660.0, 300.0)
  tab.pointer_up()
  expect zoomed.x < first.x
  expect (tab.bounding_boxes(css(".label"))[0].x - zoomed.x - 60.0).abs() < 1.0
  expect tab.is_disabled("Undo")
}

test "a second finger takes back what the first had begun" {
  set_time_limit(6m)
  tab = open_town()
  tab.click("Homes")
  (x, y) = pixel_of(tab, first_land.to_map(vec2(1, 7)))
  tab.finger_down(css("canvas"), x, y)
  expect seats(tab) != first_seats
  tab.finger_down(css("canvas"), x + 80.0, y, finger: 2)
  tab.finger_move(css("canvas"), x + 160.0, y, finger: 2)
  tab.finger_up(finger: 2)
  tab.finger_up()
  expect seats(tab) == first_seats and tab.is_disabled("Undo")
}

// Puts a finger on the map, slides it a little, and then pinches with a second one.
fn pinch_at(tab: BrowserTab, on_map: Vec2) {
  (x, y) = pixel_of(tab, on_map)
  tab.finger_down(css("canvas"), x, y)
  tab.finger_move(css("canvas"), x + 30.0, y)
  tab.finger_down(css("canvas"), x + 80.0, y, finger: 2)
  tab.finger_up(finger: 2)
  tab.finger_up()
}

test "a pinch that begins on a school doesn't close it" {
  set_time_limit(6m)
  tab = open_town()
  tab.click("Erase")
  pinch_at(tab, clock_of(first_town, 0))
  expect bells(tab).size == 6
}

test "no pinch changes the town, whatever the tool and whatever it begins on" {
  set_time_limit(6m)
  tab = open_town()
  places = [
    clock_of(first_town, 0) - vec2(0, 0.3),
    site_of(first_town, 0) - vec2(0, 0.3),
    houses.place_of_home(first_town.children[0], first_land),
  ]

  for tool in tools.Tool.all {
    tab.click(tool.label)
    for place in places {
      pinch_at(tab, place)
      expect tab.is_disabled("Undo")
    }
  }

  expect seats(tab) == first_seats and bells(tab).size == 6
}

test "pointing at a house tells its child's morning" {
  set_time_limit(6m)
  tab = open_town()
  point_at(tab, houses.place_of_home(first_town.children[0], first_land))
  expect tab.texts(css(".caption"))
    == ["This child wakes at 6:20, boards bus 7 at 7:05 and rides 17 min to Alder."]
  point_at(tab, houses.place_of_home(first_town.children[first_town.children.size - 1], first_land))
  expect tab.texts(css(".caption")) == ["No road leads from here to any high school."]
}

test "a tap on a bus rings it and lights up its whole morning, until a tap on a field" {
  set_time_limit(6m)
  tab = open_town()
  tab.type("Time of day", "{7 * hour + 8 * minute}")
  scene = Scenery(Plan(first_town))
  bus = scene.bus_at(1, 7 * 3600 + 8 * 60)
  last_run = scene.trails.items().filter(piece => piece.bus == 1 and piece.is_loaded).reversed()
  drag_on_map(tab, [bus.at])
  point_at(tab, vec2(1, 5))
  redraw(tab)
  expect tab.texts(css(".caption"))
    == ["Bus 2 takes 20 to Alder by 7:23, then 5 to Birch by 7:53, then 14 to Fir by 8:29."]
  expect color_on_map(tab, bus.at + vec2(0, 0.4)).b > 220

  // At six no bus has left a trail yet.
  look_at_time(tab, 6 * hour)
  expect is_yellow(color_on_map(tab, last_run[17].to))

  drag_on_map(tab, [vec2(1, 5)])
  redraw(tab)
  expect tab.has_text(css(".caption"), "Turn a school's clock")
  expect not is_yellow(color_on_map(tab, last_run[17].to))
}

test "pointing at a house names that child's own school and bus, and a tap follows that bus" {
  set_time_limit(6m)
  tab = open_town()
  tab.type("Time of day", "{5 * hour + 30 * minute}")
  house = houses.place_of_home(first_town.children[100], first_land)
  drag_on_map(tab, [house])
  redraw(tab)

  // The bus leaves at 8:21:24 and takes 8 minutes 36 seconds. Each is rounded to be on the safe
  // side.
  expect tab.texts(css(".caption"))
    == ["This child wakes at 7:36, boards bus 8 at 8:21 and rides 9 min to Dogwood."]
  expect tab.attribute("Follow bus 8", "aria-pressed") == "true"
}

test "where a bus can make two runs even at eight, the district owns fewer buses than runs" {
  set_time_limit(6m)
  tab = open_town()
  tab.type("Ride limit", "10")
  tab.click("High")
  drag_on_grid(tab, [vec2(16, 3)])
  expect fleet(tab) == ["27", "buses for 69 runs", "68 if every school starts at eight"]
  expect tab.is_visible("41 spare") and tab.count(css(".pips svg")) == 68
  tab.click("All at eight")
  expect fleet(tab)[0] == "68" and tab.is_visible("0 spare")
}

test "the hamlet's road can be laid with the keyboard alone" {
  set_time_limit(6m)
  tab = open_town()
  tab.press("2")
  take_the_keys(tab)
  steer(tab, 30, -18)
  tab.press("space")
  steer(tab, 0, 6)
  steer(tab, -9, 0)
  tab.press("space")
  expect seats(tab) == "488 children have a seat."
}

// A drag with a tool, between two places that are counted in thirds of a block.
const drags: List<(Text, (Int, Int), (Int, Int))> = [
  ("Turn", (24, 17), (25, 18)),
  ("Turn", (24, 20), (21, 20)),
  ("Elementary", (21, 21), (18, 21)),
  ("Middle", (18, 21), (18, 21)),
  ("High", (18, 21), (18, 24)),
  ("Erase", (22, 17), (26, 17)),
  ("Erase", (24, 20), (24, 20)),
  ("Erase", (31, 20), (31, 22)),
  ("Road", (30, 21), (30, 12)),
  ("Homes", (30, 21), (27, 21)),
]

fn in_thirds(place: (Int, Int)) -> Vec2 { vec2(F32(place.0), F32(place.1)) / 3 }

test "each tool makes just the same town by the keys as by the mouse" {
  set_time_limit(10m)
  tab = open_town()
  var ring = (33, 21)
  for (label, from, to) in drags {
    tab.click(label)
    drag_on_grid(tab, [in_thirds(from), in_thirds(to)])
    by_mouse = tab.stored(:local, "district")
    tab.click("Undo")
    expect tab.stored(:local, "district") != by_mouse

    tab.click(label)
    take_the_keys(tab)
    steer(tab, from.0 - ring.0, from.1 - ring.1)
    tab.press("space")
    steer(tab, to.0 - from.0, to.1 - from.1)
    tab.press("space")
    ring = to
    expect tab.stored(:local, "district") == by_mouse
    tab.click("Undo")
    expect tab.is_disabled("Undo")
  }
}

test "the keys can read a child's morning, and follow that child's bus" {
  set_time_limit(6m)
  tab = open_town()
  tab.type("Time of day", "{5 * hour + 30 * minute}")
  child = first_town.children[100]
  place = (grid.place_of(child.home) + houses.lot_offset(child.lot)) * 3
  take_the_keys(tab)
  steer(tab, place.x.round().to_int_clamped() - 33, place.y.round().to_int_clamped() - 21)
  expect tab.texts(css(".caption"))
    == ["This child wakes at 7:36, boards bus 8 at 8:21 and rides 9 min to Dogwood."]
  tab.press("enter")
  redraw(tab)
  expect tab.attribute("Follow bus 8", "aria-pressed") == "true"
}

test "Escape takes back a drag by the keys, and leaving the map ends one" {
  set_time_limit(6m)
  tab = open_town()
  tab.click("Homes")
  take_the_keys(tab)
  steer(tab, -30, 0)
  expect seats(tab) == first_seats
  tab.press("space")
  expect seats(tab) != first_seats
  tab.press("escape")
  steer(tab, 0, -3)
  expect seats(tab) == first_seats and tab.is_disabled("Undo")

  tab.press("space")
  tab.focus("Help")
  tab.click("Undo")
  expect seats(tab) == first_seats and tab.is_disabled("Undo")
}

test "the keys zoom, and the map then follows the ring to its far corner" {
  set_time_limit(6m)
  tab = open_town()
  take_the_keys(tab)
  before = tab.bounding_boxes(css(".label"))[0]
  for _ in 0..4 { tab.press("+") }
  expect tab.bounding_boxes(css(".label"))[0].x < before.x - 50.0
  steer(tab, 36, -27)
  expect tab.bounding_box(css(".ring")).overlaps(tab.bounding_box(css("canvas")))
}

test "at a tight ride limit, the panel and the caption say who lives too far away for it" {
  set_time_limit(6m)
  tab = open_town()
  house = first_land.to_map(vec2(3, 1) + houses.lot_offset(3))
  tab.type("Ride limit", "10")
  point_at(tab, house)
  expect fleet(tab)[0] == "26" and tab.texts(css(".figures dd"))[2] == "18 min"
  expect tab.is_visible("41 live too far away for the ride limit.")
  morning = "This child wakes at 6:52, boards bus 18 at 7:37 and rides 18 min to Cedar."
  expect tab.texts(css(".caption")) == ["{morning} Even the direct drive takes 14 min."]

  tab.type("Ride limit", "15")
  point_at(tab, house)
  expect not tab.has_text(css(".panel"), "too far")
  expect tab.texts(css(".caption"))[0].ends_with("min to Cedar.")
}

test "a finger that stops a gliding page on the map builds nothing, but a tap does" {
  set_time_limit(6m)
  tab = open_town()
  tab.click("Homes")
  tab.resize(390, 800)
  redraw(tab)
  (x, y) = pixel_of(tab, first_land.to_map(vec2(1, 7)))
  for glide in [30.0, 0.0] {
    tab.finger_down(css("canvas"), x, y)
    if glide > 0.0 { tab.scroll_by(css(".time"), 0.0, glide) }
    tab.finger_up()
    expect (seats(tab) == first_seats, tab.is_disabled("Undo")) == (glide > 0.0, glide > 0.0)
  }
}
