// Helpers for tests that open the page and look at its map.
import json
import shading { Vec2, vec2 }
import test_tabs { BrowserTab, TestColor, css, open_blank_tab, open_tab, wait }
import ./rules/founding
import ./rules/town { Town, clock_text, minute }
import ./scene/camera { Camera }
import ./scene/land { Land }
import ./state/district { first_seed }

pub const first_town = founding.found(first_seed)
pub const first_land = Land.of(first_town)

// The GPU is drawn in software, so it only draws when a test is about to look.
pub fn open_town() -> BrowserTab {
  tab = open_blank_tab()
  tab.add_gpu()
  tab.resize(1300, 800)
  tab.set_gpu_drawing(false)
  tab.visit("/")
  wait(100ms)
  tab.click("Pause")
  tab
}

// A touch screen, in a browser that has no WebGPU.
pub fn open_phone(width: Int = 390, height: Int = 800) -> BrowserTab {
  tab = open_blank_tab()
  tab.add_touch_screen()
  tab.resize(width, height)
  tab.visit("/")
  tab.tap("Pause")
  tab
}

pub fn open_with(town: Town) -> BrowserTab {
  tab = open_tab("/")
  tab.click("Pause")
  tab.store(:local, "district", json.object().put("town", town).put("seed", 1).finish())
  tab
}

pub fn redraw(tab: BrowserTab) {
  tab.set_gpu_drawing(true)
  wait(20ms)
  tab.set_gpu_drawing(false)
}

pub fn look_at_time(tab: BrowserTab, time: Int) {
  tab.type("Time of day", "{time / minute * minute}")
  redraw(tab)
}

pub fn pixel_of(tab: BrowserTab, on_map: Vec2) -> (F64, F64) {
  box = tab.bounding_box(css("canvas"))
  Camera { width: box.width, height: box.height }.to_pixels(on_map)
}

pub fn color_on_map(tab: BrowserTab, on_map: Vec2) -> TestColor {
  (x, y) = pixel_of(tab, on_map)
  tab.color_at(css("canvas"), x, y)
}

pub fn color_on_grid(tab: BrowserTab, x: F32, y: F32) -> TestColor {
  color_on_map(tab, first_land.to_map(vec2(x, y)))
}

pub fn brightness(color: TestColor) -> Int { color.r + color.g + color.b }

pub fn is_asphalt(color: TestColor) -> Bool { max(color.r, max(color.g, color.b)) < 85 }

pub fn is_red(color: TestColor) -> Bool { color.r > color.g + 50 and color.r > color.b + 50 }

pub fn is_green(color: TestColor) -> Bool { color.g > color.r and color.g > color.b + 15 }

pub fn is_blue(color: TestColor) -> Bool { color.b > color.r + 40 and color.b > color.g }

pub fn is_yellow(color: TestColor) -> Bool {
  color.r > 200 and color.g > 160 and color.b < color.g - 40
}

pub fn point_at(tab: BrowserTab, on_map: Vec2) {
  (x, y) = pixel_of(tab, on_map)
  tab.point_at(css("canvas"), x, y)
}

// Presses at the first place, moves through the rest, and lets go.
pub fn drag_on_map(tab: BrowserTab, places: [Vec2]) {
  point_at(tab, places[0])
  tab.pointer_down()
  for place in places[1..] { point_at(tab, place) }
  tab.pointer_up()
}

pub fn drag_on_grid(tab: BrowserTab, places: [Vec2]) {
  drag_on_map(tab, places.map(place => first_land.to_map(place)))
}

// Puts the keyboard's ring on the map. On a new page it's at the junction in column 11 and row 7.
pub fn take_the_keys(tab: BrowserTab) { tab.press_in(css("canvas"), "enter") }

// Moves that ring by this many thirds of a block.
pub fn steer(tab: BrowserTab, east: Int, south: Int) {
  for (steps, back, on) in [(east, "left", "right"), (south, "up", "down")] {
    key = if steps < 0 { back } else { on }
    for _ in 0..steps.abs() / 3 { tab.press("shift+{key}") }
    for _ in 0..steps.abs() % 3 { tab.press(key) }
  }
}

pub fn bells(tab: BrowserTab) -> List<Text> { tab.texts(css(".bells .slider b")) }

pub fn set_window(tab: BrowserTab, school: Str, earliest: Str, latest: Str) {
  tab.type("{school}'s earliest bell", earliest)
  tab.type("{school}'s latest bell", latest)
}

pub fn set_alarm_limit(tab: BrowserTab, hours: Int, minutes: Int) {
  tab.type("Nobody up before", "{(hours * 60 + minutes) * minute}")
  tab.press("enter")
}

pub fn window_of(tab: BrowserTab, school: Str) -> Text {
  ends = ["earliest", "latest"].filter_map(end => tab.value("{school}'s {end} bell").to_int())
  ends.map(clock_text).join(" to ")
}

pub fn seats(tab: BrowserTab) -> Text { tab.texts(css(".seats"))[0] }

pub fn fleet(tab: BrowserTab) -> List<Text> {
  tab.texts(css(".fleet strong, .fleet b, .fleet small"))
}
