// A map that can't be shown can't be used.
import shading { vec2 }
import test_tabs { BrowserTab, css, open_tab, wait }
import ../looking {
  bells, drag_on_grid, first_land, fleet, open_phone, open_town, pixel_of, point_at, seats, steer,
  take_the_keys,
}
import ../state/tools { Tool }

with test_tabs

const no_gpu = "The map needs a browser that has WebGPU."
const map = css(".map")

test "with no WebGPU, a swipe on the map scrolls the page and turns no clock" {
  set_time_limit(4m)
  tab = open_phone()
  top = tab.bounding_box(map).y
  expect tab.is_visible(no_gpu)
  tab.finger_down(map, 240.0, 234.0 - top)
  tab.finger_move(map, 240.0, 119.0 - top)
  tab.finger_up()
  expect bells(tab)[3] == "8:35" and tab.is_disabled("Undo")
  expect tab.bounding_box(map).y < top - 50.0
}

fn drag_across_map(tab: BrowserTab) {
  box = tab.bounding_box(map)
  tab.point_at(map, 2.0, 2.0)
  tab.pointer_down()
  tab.point_at(map, box.width - 2.0, box.height - 2.0)
  tab.pointer_up()
}

// The map is next after Help, if it takes the focus at all.
fn tab_to_map(tab: BrowserTab) { tab.press_in("Help", "tab") }

test "with no WebGPU, the mouse and the keys build nothing, and the rest of the page works" {
  set_time_limit(4m)
  tab = open_tab("/")
  tab.resize(1300, 800)
  tab.click("Erase")
  drag_across_map(tab)
  tab.click("Homes")
  tab_to_map(tab)
  for _ in 0..2 { tab.press("enter") }
  expect seats(tab) == "482 children have a seat. 6 have no road to school."
  expect tab.is_visible(no_gpu) and tab.is_disabled("Undo")

  tab.click("All at eight")
  expect fleet(tab)[0] == "27"
  tab.click("Undo")
  expect fleet(tab)[0] == "11"
  tab.click("Redo")
  tab.click("Follow bus 2")
  expect fleet(tab)[0] == "27" and tab.attribute("Follow bus 2", "aria-pressed") == "true"
  tab.click("New town")
  expect not seats(tab).starts_with("482 ")
}

type Input = mouse | finger | keys

test "no tool changes a map that can't be shown, by any input" {
  set_time_limit(6m)
  input = each(Input.all)
  tab = open_tab("/")
  tab.click("Pause")

  // This is on Alder's school, where every tool but Look would do something.
  (x, y) = pixel_of(tab, first_land.to_map(vec2(8, 6.7)))
  for tool in Tool.all {
    tab.click(tool.label)
    match input {
      :mouse => {
        tab.point_at(map, x, y)
        tab.pointer_down()
        tab.point_at(map, x - 120.0, y)
        tab.pointer_up()
      }
      :finger => {
        tab.finger_down(map, x, y)
        tab.finger_move(map, x - 120.0, y)
        tab.finger_up()
      }
      :keys => {
        tab_to_map(tab)
        for key in ["left", "enter", "space", "shift+left", "space"] { tab.press(key) }
      }
    }

    expect tab.is_disabled("Undo") and tab.stored(:local, "district") is none
  }
}

test "a drag is taken back if the GPU goes meanwhile, and the map works once that's back" {
  set_time_limit(10m)
  input = each(Input.all)
  tab = open_town()
  tab.set_frame_rate(2)
  first = seats(tab)
  tab.click("Homes")
  corner = first_land.to_map(vec2(1, 7))
  (x, y) = pixel_of(tab, corner)
  match input {
    :mouse => {
      point_at(tab, corner)
      tab.pointer_down()
    }
    :finger => tab.finger_down(map, x, y)
    :keys => {
      take_the_keys(tab)
      steer(tab, -30, 0)
      tab.press("space")
    }
  }

  expect seats(tab) != first
  tab.lose_gpu(missing_for: 3s)
  wait(2500ms)
  expect tab.is_visible(no_gpu) and seats(tab) == first
  match input {
    :mouse => tab.pointer_up()
    :finger => tab.finger_up()
    :keys => tab.press("space")
  }

  wait(3s)
  expect seats(tab) == first and tab.is_disabled("Undo")
  drag_on_grid(tab, [vec2(1, 7), vec2(1, 6)])
  expect seats(tab) == "486 children have a seat. 10 have no road to school."
}
