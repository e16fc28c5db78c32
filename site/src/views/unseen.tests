// A map that can't be shown can't be used.
import test_tabs { BrowserTab, css, open_tab }
import ../looking { bells, fleet, open_phone, seats }

with test_tabs

const no_gpu = "The map needs a browser that has WebGPU."
const map = css(".map")

test "with no WebGPU, a swipe on the map scrolls the page and turns no clock" {
  set_time_limit(4m)
  tab = open_phone()
  top = tab.bounding_box(map).y
  expect tab.is_visible(no_gpu)
  tab.finger_down(map, 240.0, 234.0 - top)
  tab.finger_move(map, 240.0, 119.0 - top)
  tab.finger_up()
  expect bells(tab)[3] == "8:35" and tab.is_disabled("Undo")
  expect tab.bounding_box(map).y < top - 50.0
}

fn drag_across_map(tab: BrowserTab) {
  box = tab.bounding_box(map)
  tab.point_at(map, 2.0, 2.0)
  tab.pointer_down()
  tab.point_at(map, box.width - 2.0, box.height - 2.0)
  tab.pointer_up()
}

// The map is next after Help, if it takes the focus at all.
fn tab_to_map(tab: BrowserTab) { tab.press_in("Help", "tab") }

test "with no WebGPU, the mouse and the keys build nothing, and the rest of the page works" {
  set_time_limit(4m)
  tab = open_tab("/")
  tab.resize(1300, 800)
  tab.click("Erase")
  drag_across_map(tab)
  tab.click("Homes")
  tab_to_map(tab)
  for _ in 0..2 { tab.press("enter") }
  expect seats(tab) == "482 children have a seat. 6 have no road to school."
  expect tab.is_visible(no_gpu) and tab.is_disabled("Undo")

  tab.click("All at eight")
  expect fleet(tab)[0] == "27"
  tab.click("Undo")
  expect fleet(tab)[0] == "11"
  tab.click("Redo")
  tab.click("Follow bus 2")
  expect fleet(tab)[0] == "27" and tab.attribute("Follow bus 2", "aria-pressed") == "true"
  tab.click("New town")
  expect not seats(tab).starts_with("482 ")
}
