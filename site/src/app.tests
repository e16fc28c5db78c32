// These open the page in a tab that has a GPU, and look in the picture for each kind of thing.
import shading { Vec2, vec2 }
import test_tabs { BrowserTab, TestColor, css, wait }
import ./looking {
  brightness, color_on_grid, color_on_map, drag_on_map, first_land, first_town, is_asphalt, is_blue,
  is_green, is_red, is_yellow, look_at_time, open_town, redraw,
}
import ./rules/commutes
import ./rules/grid
import ./rules/plan { Plan }
import ./rules/town { Level, hour, minute }
import ./scene/houses
import ./scene/scenery { Scenery }
import ./scene/schools { clock_offset }
import ./scene/spares { Spares }
import ./scene/targets

with test_tabs

test "the map has fields, a river, and roads where the town has them" {
  set_time_limit(6m)
  tab = open_town()
  look_at_time(tab, 9 * hour)
  expect is_asphalt(color_on_grid(tab, 21, 0.5)) and not is_asphalt(color_on_grid(tab, 20.5, 0))
  expect is_green(color_on_grid(tab, 1.5, 6.5))
  expect first_town.river.distance(vec2(11.6, 4)) < -0.15 and is_blue(color_on_grid(tab, 11.6, 4))
}

fn first_child(level: Level) -> Int {
  first_town.children.find_where(child => child.level == level) else panic("every age is there")
}

fn color_on_house(tab: BrowserTab, child: Int, offset: Vec2) -> TestColor {
  color_on_map(tab, houses.place_of_home(first_town.children[child], first_land) + offset)
}

test "a roof has the color of its child's school, and a house with no road is ringed" {
  set_time_limit(6m)
  tab = open_town()
  look_at_time(tab, 9 * hour)
  roof = vec2(0.03, -0.05)
  expect is_green(color_on_house(tab, first_child(:elementary), roof))
  expect is_blue(color_on_house(tab, first_child(:middle), roof))
  expect is_red(color_on_house(tab, first_child(:high), roof))
  expect is_red(color_on_house(tab, first_town.children.size - 1, vec2(0, 0.195)))
}

test "a house that's too far for the ride limit is in a white diamond, and has no red ring" {
  set_time_limit(6m)
  tab = open_town()
  tab.type("Ride limit", "10")
  look_at_time(tab, 9 * hour)
  house = first_land.to_map(vec2(3, 1) + houses.lot_offset(3))
  sides = [vec2(-1, -1), vec2(1, -1), vec2(-1, 1), vec2(1, 1)].map(it => house + it * 0.135)
  marked = sides.map(at => color_on_map(tab, at))
  expect marked.all(color => min(color.r, min(color.g, color.b)) > 190 and not is_red(color))

  tab.type("Ride limit", "15")
  redraw(tab)
  expect sides.all(at => color_on_map(tab, at).b < 170)
}

test "a window is lit only from when its child wakes until they leave" {
  set_time_limit(6m)
  tab = open_town()
  (child, window) = (first_child(:high), vec2(-0.035, 0.055))
  commute = commutes.of(Plan(first_town))[child] else panic("this child has a road")
  var seen = List<Int>()
  for time in [commute.wakes() - minute, commute.wakes() + 2 * minute, commute.boards] {
    look_at_time(tab, time)
    seen.push(color_on_house(tab, child, window).r)
  }

  expect seen[0] < 130 and seen[1] > 230 and seen[2] < 130
}

test "the teenagers' neighborhood is shaded darker than the little ones', who wake later" {
  set_time_limit(6m)
  tab = open_town()
  look_at_time(tab, 9 * hour)
  (early, late) = (color_on_grid(tab, 7.5, 7.5), color_on_grid(tab, 3.5, 3.5))
  expect early.b > early.g + 40 and late.r > late.b + 20 and brightness(early) < brightness(late)
}

test "the fields and the trees brighten as the sun comes up" {
  set_time_limit(6m)
  tab = open_town()
  scene = Scenery(Plan(first_town))
  woods = scene.trees.items()
  tree = woods.min_by(tree => (tree.at - vec2(1, 6)).length()) else panic("there are trees")
  look_at_time(tab, 6 * hour)
  (dark_field, dark_tree) = (color_on_grid(tab, 1.5, 6.5), color_on_map(tab, tree.at))
  look_at_time(tab, 9 * hour)
  (field, crown) = (color_on_grid(tab, 1.5, 6.5), color_on_map(tab, tree.at))
  expect 2 * dark_field.g < field.g and 2 * dark_tree.g < crown.g
  expect crown.b < field.b - 10

  // Nothing else out in the country is orange.
  autumn = woods.filter(it => it.color.r > 0.35 and 0 < it.at.x < 21 and 0 < it.at.y < 13)
  expect autumn.size > 5
    and autumn.count(it => color_on_map(tab, it.at).r > color_on_map(tab, it.at).g + 15)
      > autumn.size / 2
}

test "before dawn there are lamps on the roads and mist on the river, and then sun from the east" {
  set_time_limit(6m)
  tab = open_town()
  look_at_time(tab, 5 * hour + 30 * minute)
  expect color_on_grid(tab, 2, 7).r > color_on_grid(tab, 2.5, 7).r + 15
  banks = List.filled_by(8, row => color_on_grid(tab, 11.6, 3.6 + F32(row) / 10).r)
  expect banks.any(red => red > 45)
  before = (color_on_grid(tab, -1.5, 2.5).r, color_on_grid(tab, 21.5, 3.5).r)
  look_at_time(tab, 7 * hour + 10 * minute)
  expect color_on_grid(tab, 21.5, 3.5).r - before.1
    > color_on_grid(tab, -1.5, 2.5).r - before.0 + 15
}

test "every bus is drawn where its journey has got to, and the spare ones are at the depot" {
  set_time_limit(6m)
  tab = open_town()
  scene = Scenery(Plan(first_town))
  look_at_time(tab, 7 * hour + 45 * minute)
  buses = scene.buses_at(7.75 * 3600) + Spares.parked(scene).as_drawn(first_land)
  expect buses.count(bus => bus.is_out) == 11 and buses.count(bus => bus.at.x < -0.3) == 16
  for bus in buses {
    to_hood: F32 = if bus.is_out { 0.245 } else { 0.195 }
    expect is_yellow(color_on_map(tab, bus.at + bus.heading * to_hood))
  }

  // The stripe on a bus that's half full has the color of the middle school that it's bound for.
  loaded = buses.first_where(bus => bus.load >= 0.5 and bus.stripe.b > 0.9) else panic("one is")
  expect is_blue(color_on_map(tab, loaded.at - loaded.heading * 0.14))
}

test "the spare bays empty when every bell is at eight, and fill again once that's undone" {
  set_time_limit(6m)
  tab = open_town()
  bus = Spares.parked(Scenery(Plan(first_town))).as_drawn(first_land)[0]
  hood = bus.at + bus.heading * 0.195
  tab.click("All at eight")
  look_at_time(tab, 7 * hour + 45 * minute)
  expect tab.is_visible("0 spare") and not is_yellow(color_on_map(tab, hood))
  tab.click("Undo")
  redraw(tab)
  expect not is_yellow(color_on_map(tab, hood))
  tab.set_frame_rate(2)
  wait(7s)
  tab.set_frame_rate(60)
  wait(600ms)
  redraw(tab)
  expect is_yellow(color_on_map(tab, hood))
}

test "a yellow loop appears behind a bus with children aboard, and fades afterward" {
  set_time_limit(6m)
  tab = open_town()
  scene = Scenery(Plan(first_town))
  loaded = scene.trails.items().filter(piece => piece.is_loaded)
  piece = loaded[4]
  passed = piece.ends.to_int_clamped()
  var seen = List<TestColor>()
  for time in [6 * hour, passed + 3 * minute, 9 * hour + 40 * minute] {
    look_at_time(tab, time)
    seen.push(color_on_map(tab, piece.to))
  }

  expect seen.map(is_yellow) == [false, true, false] and seen[2].r > seen[0].r
}

test "a school's clock shows its bell, and rings spread from it only when that time comes" {
  set_time_limit(6m)
  tab = open_town()
  school = first_land.to_map(grid.place_of(first_town.schools[0].site))
  clock = school + clock_offset
  look_at_time(tab, 7 * hour + 29 * minute)
  expect tab.texts(css(".label"))[0] == "Alder 7:30" and tab.is_visible("16 spare")
  expect is_red(color_on_map(tab, clock + vec2(0.43, 0)))
  expect is_red(color_on_map(tab, school + vec2(0.4, -0.47)))

  // At half past, the minute hand points straight down, and the hour hand down and to the left.
  expect brightness(color_on_map(tab, clock + vec2(0, 0.2))) < 400
  expect brightness(color_on_map(tab, clock + vec2(-0.11, 0.11))) < 400
  expect brightness(color_on_map(tab, clock + vec2(0, -0.2))) > 650

  // A minute after the bell, the first ring is 2.38 blocks out.
  quiet = color_on_map(tab, clock + vec2(2.33, 0))
  look_at_time(tab, 7 * hour + 31 * minute)
  expect color_on_map(tab, clock + vec2(2.33, 0)).r > quiet.r + 50
}

test "a child waits at the corner until the bus has come" {
  set_time_limit(6m)
  tab = open_town()
  scene = Scenery(Plan(first_town))
  child =
    scene.children.items().first_where(it => it.coat.b > 0.9) else panic("some coats are blue")
  boards = child.boards.to_int_clamped()
  look_at_time(tab, boards - 2 * minute)
  expect is_blue(color_on_map(tab, child.stop)) and color_on_map(tab, child.stop).b > 200
  look_at_time(tab, boards + 2 * minute)
  expect color_on_map(tab, child.stop).b < 170
}

test "an empty bus lights the road ahead of it, and leaves dots behind it" {
  set_time_limit(6m)
  tab = open_town()
  scene = Scenery(Plan(first_town))
  sets_out = scene.journeys[0].legs[0].leaves
  time = (sets_out / minute + 6) * minute
  bus = scene.bus_at(0, F32(time))
  pieces = scene.trails.items().filter(it => it.bus == 0 and it.ends < F32(time - 60))
  look_at_time(tab, sets_out - minute)
  dark_road = color_on_map(tab, bus.at + bus.heading * 0.45)
  look_at_time(tab, time)
  expect color_on_map(tab, bus.at + bus.heading * 0.45).g > dark_road.g + 50

  // There's a dot at the start of each piece, and a gap in its middle.
  dots = pieces.sum(piece => color_on_map(tab, piece.from).r)
  gaps = pieces.sum(piece => color_on_map(tab, piece.from.mix(piece.to, 0.5)).r)
  expect pieces.size > 3 and dots > gaps + 40 * pieces.size
}

test "children fill the schoolyard before the bell, and have gone in after it" {
  set_time_limit(6m)
  tab = open_town()
  scene = Scenery(Plan(first_town))
  yard =
    scene.children.items().filter(child => child.bell == 7.5 * 3600).map(it => it.playground)[..12]
  look_at_time(tab, 7 * hour + 28 * minute)
  expect yard.count(at => color_on_map(tab, at).r > 170) >= 6
  look_at_time(tab, 7 * hour + 34 * minute)
  expect yard.count(at => color_on_map(tab, at).r > 170) <= 1
}

test "by day the depot's lot is paved, trees cast shadows westward, and the road tool shows where to build" {
  set_time_limit(6m)
  tab = open_town()
  scene = Scenery(Plan(first_town))
  tab.click("Road")
  look_at_time(tab, 9 * hour)
  expect is_asphalt(color_on_grid(tab, -1.35, 6)) and is_asphalt(color_on_grid(tab, -1.35, 8.5))
  expect color_on_grid(tab, 1, 6).b > 150
  trees = scene.trees.items().filter(tree => -2.5 < tree.at.x < 1 and 0 < tree.at.y < 13)
  west = trees.sum(tree => color_on_map(tab, tree.at + vec2(-1.6, -0.3) * tree.radius).g)
  east = trees.sum(tree => color_on_map(tab, tree.at + vec2(1.6, 0.3) * tree.radius).g)
  expect west < east - 8 * trees.size
}

test "the clock runs, stops while it's paused, and starts the morning again at ten" {
  tab = test_tabs.open_tab("/")
  tab.set_frame_rate(10)
  expect tab.texts(css(".time")) == ["7:08"]
  wait(6500ms)
  tab.click("Pause")
  wait(5s)
  expect tab.texts(css(".time")) == ["7:13"]

  tab.click("Fast forward")
  tab.click("Play")
  wait(3100ms)
  expect tab.texts(css(".time")) == ["7:23"]

  tab.type("Time of day", "{10 * hour}")
  wait(300ms)
  expect tab.texts(css(".time"))[0].starts_with("5:3")
}

test "a browser with no GPU is told why there's no map" {
  tab = test_tabs.open_tab("/")
  wait(100ms)
  expect tab.is_visible("The map needs a browser that has WebGPU.")
}

test "the map comes back after the browser has taken the GPU away" {
  set_time_limit(6m)
  tab = open_town()
  tab.click("All at eight")
  tab.set_frame_rate(2)
  tab.lose_gpu(missing_for: 1s)
  wait(6s)
  tab.set_frame_rate(60)
  wait(600ms)
  look_at_time(tab, 9 * hour)
  expect tab.is_visible("0 spare") and is_green(color_on_grid(tab, 1.5, 6.5))
}

test "a town with no schools is still drawn, with every house ringed and no buses" {
  set_time_limit(6m)
  tab = open_town()
  tab.click("Erase")
  for school in 0..6 { drag_on_map(tab, [targets.clock_of(first_town, school)]) }
  look_at_time(tab, 9 * hour)
  expect tab.texts(css(".fleet strong, .figures dd")) == ["0", "–", "–", "–"]
  expect tab.is_visible("There are no schools. Place one on the map.")
  expect is_red(color_on_house(tab, 0, vec2(0, -0.195)))
}

test "no run of presses and keys makes the page panic" {
  set_time_limit(6m)
  tab = test_tabs.open_tab("/")
  tab.set_frame_rate(4)
  tab.run_random_steps(60)
}
