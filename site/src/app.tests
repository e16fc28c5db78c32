import shading { Vec2, vec2 }
import test_tabs { BrowserTab, TestColor, css, open_blank_tab, wait }
import ./rules/founding
import ./scene/camera { Camera }
import ./scene/land { Land }
import ./state/district { first_seed }

with test_tabs

const first_town = founding.found(first_seed)

// The GPU is drawn in software, so it only draws when a test is about to look.
fn open_town() -> BrowserTab {
  tab = open_blank_tab()
  tab.add_gpu()
  tab.resize(1100, 760)
  tab.set_gpu_drawing(false)
  tab.visit("/")
  wait(100ms)
  tab
}

fn redraw(tab: BrowserTab) {
  tab.set_gpu_drawing(true)
  wait(40ms)
  tab.set_gpu_drawing(false)
}

fn map_place(on_grid: Vec2) -> Vec2 { Land { river: first_town.river }.to_map(on_grid) }

fn pixel_of(tab: BrowserTab, on_map: Vec2) -> (F64, F64) {
  box = tab.bounding_box(css("canvas"))
  Camera { width: box.width, height: box.height }.to_pixels(on_map)
}

fn color_on_map(tab: BrowserTab, on_map: Vec2) -> TestColor {
  (x, y) = pixel_of(tab, on_map)
  tab.color_at(css("canvas"), x, y)
}

fn color_on_grid(tab: BrowserTab, x: F32, y: F32) -> TestColor {
  color_on_map(tab, map_place(vec2(x, y)))
}

fn is_asphalt(color: TestColor) -> Bool { max(color.r, max(color.g, color.b)) < 85 }

fn is_green(color: TestColor) -> Bool { color.g > color.r and color.g > color.b + 15 }

fn is_blue(color: TestColor) -> Bool { color.b > color.r + 40 and color.b > color.g }

test "the map has fields, a river, and roads where the town has them" {
  set_time_limit(2m)
  tab = open_town()
  redraw(tab)
  expect is_asphalt(color_on_grid(tab, 21, 0.5)) and not is_asphalt(color_on_grid(tab, 20.5, 0))
  expect is_green(color_on_grid(tab, 10.5, 4.5))
  expect first_town.river.distance(vec2(11.6, 4)) < -0.15 and is_blue(color_on_grid(tab, 11.6, 4))
}

test "a browser with no GPU is told why there's no map" {
  tab = test_tabs.open_tab("/")
  wait(100ms)
  expect tab.is_visible("The map needs a browser that has WebGPU.")
}
