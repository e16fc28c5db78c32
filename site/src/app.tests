import shading { Vec2, vec2 }
import test_tabs { BrowserTab, TestColor, css, open_blank_tab, wait }
import ./rules/commutes
import ./rules/founding
import ./rules/plan { Plan }
import ./rules/town { Level, hour, minute }
import ./scene/houses
import ./scene/trees
import ./scene/camera { Camera }
import ./scene/land { Land }
import ./state/district { first_seed }

with test_tabs

const first_town = founding.found(first_seed)
const first_land = Land { river: first_town.river }

// The GPU is drawn in software, so it only draws when a test is about to look.
fn open_town() -> BrowserTab {
  tab = open_blank_tab()
  tab.add_gpu()
  tab.resize(1100, 760)
  tab.set_gpu_drawing(false)
  tab.visit("/")
  wait(100ms)
  tab.click("Pause")
  tab
}

fn look_at_time(tab: BrowserTab, time: Int) {
  tab.type("Time of day", "{time / minute * minute}")
  redraw(tab)
}

fn redraw(tab: BrowserTab) {
  tab.set_gpu_drawing(true)
  wait(40ms)
  tab.set_gpu_drawing(false)
}

fn pixel_of(tab: BrowserTab, on_map: Vec2) -> (F64, F64) {
  box = tab.bounding_box(css("canvas"))
  Camera { width: box.width, height: box.height }.to_pixels(on_map)
}

fn color_on_map(tab: BrowserTab, on_map: Vec2) -> TestColor {
  (x, y) = pixel_of(tab, on_map)
  tab.color_at(css("canvas"), x, y)
}

fn color_on_grid(tab: BrowserTab, x: F32, y: F32) -> TestColor {
  color_on_map(tab, first_land.to_map(vec2(x, y)))
}

fn is_asphalt(color: TestColor) -> Bool { max(color.r, max(color.g, color.b)) < 85 }

fn is_green(color: TestColor) -> Bool { color.g > color.r and color.g > color.b + 15 }

fn is_blue(color: TestColor) -> Bool { color.b > color.r + 40 and color.b > color.g }

test "the map has fields, a river, and roads where the town has them" {
  set_time_limit(2m)
  tab = open_town()
  look_at_time(tab, 9 * hour)
  expect is_asphalt(color_on_grid(tab, 21, 0.5)) and not is_asphalt(color_on_grid(tab, 20.5, 0))
  expect is_green(color_on_grid(tab, 1.5, 6.5))
  expect first_town.river.distance(vec2(11.6, 4)) < -0.15 and is_blue(color_on_grid(tab, 11.6, 4))
}

fn brightness(color: TestColor) -> Int { color.r + color.g + color.b }

fn is_red(color: TestColor) -> Bool { color.r > color.g + 50 and color.r > color.b + 50 }

fn first_child(level: Level) -> Int {
  first_town.children.find_where(child => child.level == level) else panic("every age is there")
}

fn color_on_house(tab: BrowserTab, child: Int, offset: Vec2) -> TestColor {
  color_on_map(tab, houses.place_of_home(first_town.children[child], first_land) + offset)
}

test "a roof has the color of its child's school, and a house with no road is ringed" {
  set_time_limit(2m)
  tab = open_town()
  look_at_time(tab, 9 * hour)
  roof = vec2(0.03, -0.05)
  expect is_green(color_on_house(tab, first_child(:elementary), roof))
  expect is_blue(color_on_house(tab, first_child(:middle), roof))
  expect is_red(color_on_house(tab, first_child(:high), roof))
  expect is_red(color_on_house(tab, first_town.children.size - 1, vec2(0, 0.195)))
}

test "a window is lit only from when its child wakes until they leave" {
  set_time_limit(2m)
  tab = open_town()
  (child, window) = (first_child(:high), vec2(-0.035, 0.055))
  commute = commutes.of(Plan(first_town))[child] else panic("this child has a road")
  var seen = List<Int>()
  for time in [commute.wakes() - minute, commute.wakes() + 2 * minute, commute.boards] {
    look_at_time(tab, time)
    seen.push(color_on_house(tab, child, window).r)
  }

  expect seen[0] < 130 and seen[1] > 230 and seen[2] < 130
}

test "the teenagers' neighborhood is shaded darker than the little ones', who wake later" {
  set_time_limit(2m)
  tab = open_town()
  look_at_time(tab, 9 * hour)
  (early, late) = (color_on_grid(tab, 7.5, 7.5), color_on_grid(tab, 3.5, 3.5))
  expect early.b > early.g + 40 and late.r > late.b + 20 and brightness(early) < brightness(late)
}

test "the fields and the trees brighten as the sun comes up" {
  set_time_limit(2m)
  tab = open_town()
  woods = trees.all(first_town, first_land)
  tree = woods.min_by(tree => (tree.at - vec2(1, 6)).length()) else panic("there are trees")
  look_at_time(tab, 6 * hour)
  (dark_field, dark_tree) = (color_on_grid(tab, 1.5, 6.5), color_on_map(tab, tree.at))
  look_at_time(tab, 9 * hour)
  (field, crown) = (color_on_grid(tab, 1.5, 6.5), color_on_map(tab, tree.at))
  expect 2 * dark_field.g < field.g and 2 * dark_tree.g < crown.g
  expect crown.b < field.b - 10
}

test "the clock runs, stops while it's paused, and starts the morning again at ten" {
  tab = test_tabs.open_tab("/")
  tab.set_frame_rate(10)
  expect tab.texts(css(".time")) == ["7:08"]
  wait(6500ms)
  tab.click("Pause")
  wait(5s)
  expect tab.texts(css(".time")) == ["7:13"]

  tab.click("Fast forward")
  tab.click("Play")
  wait(3100ms)
  expect tab.texts(css(".time")) == ["7:23"]

  tab.type("Time of day", "{10 * hour}")
  wait(300ms)
  expect tab.texts(css(".time"))[0].starts_with("5:3")
}

test "a browser with no GPU is told why there's no map" {
  tab = test_tabs.open_tab("/")
  wait(100ms)
  expect tab.is_visible("The map needs a browser that has WebGPU.")
}
