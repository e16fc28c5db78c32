import shading { Vec2, direction, vec2 }
import test_tabs { BrowserTab, css, open_tab }
import ../looking {
  bells, brightness, color_on_map, drag_on_grid, drag_on_map, first_land, first_town, fleet, is_red,
  look_at_time, open_town, open_with, set_alarm_limit, set_window, steer, take_the_keys, window_of,
}
import ../rules/grid
import ../rules/samples { winding_town }
import ../rules/town { hour }
import ../scene/targets { clock_of, site_of }

with test_tabs

test "an earliest bell moves the bell, outlasts All at eight and a reload, and can be undone" {
  tab = open_tab("/")
  tab.type("Alder's earliest bell", "8:30")
  expect bells(tab)[0] == "8:30" and fleet(tab)[0] == "19"
  tab.click("All at eight")
  expect bells(tab) == ["8:30", "8:00", "8:00", "8:00", "8:00", "8:00"]
  expect fleet(tab) == ["24", "buses for 27 runs", "27 if every school starts at eight"]
  expect tab.count(css(".pips svg")) == 27 and tab.count(css(".pips .yellow")) == 24

  tab.reload()
  expect window_of(tab, "Alder") == "8:30 to 9:30"
  for _ in 0..2 { tab.click("Undo") }
  expect bells(tab)[0] == "7:30" and fleet(tab)[0] == "11" and tab.is_disabled("Undo")
  expect window_of(tab, "Alder") == "7:00 to 9:30"
}

test "an end takes the other along, and the lock then opens the window" {
  tab = open_tab("/")
  tab.type("Alder's latest bell", "8:00")
  tab.type("Alder's earliest bell", "9:00")
  expect window_of(tab, "Alder") == "9:00 to 9:00" and bells(tab)[0] == "9:00"
  expect fleet(tab)[0] == "18" and tab.attribute("Hold Alder", "aria-pressed") == "true"
  tab.click("Hold Alder")
  expect window_of(tab, "Alder") == "7:00 to 9:30" and bells(tab)[0] == "9:00"
}

test "the lock holds only its own school, in every tab, and is a step to undo" {
  (tab, other) = (open_tab("/"), open_tab("/"))
  tab.click("Hold Elm")
  expect window_of(other, "Elm") == "8:35 to 8:35" and window_of(other, "Fir") == "7:00 to 9:30"
  other.click("New town")
  expect window_of(tab, "Elm") == "7:00 to 9:30"
  other.click("Undo")
  expect window_of(tab, "Elm") == "8:35 to 8:35"
  other.click("Undo")
  expect window_of(tab, "Elm") == "7:00 to 9:30" and tab.is_disabled("Undo")
}

// The bell that's written beside Alder's slider, once it's seen that the thumb is there too.
fn thumb(tab: BrowserTab) -> Text {
  expect tab.value("Alder's bell").to_int().map(clock_text) == bells(tab)[0]
  bells(tab)[0]
}

test "a slider shows its window, and stops at its ends for the mouse and the keys" {
  set_time_limit(4m)
  (other, tab) = (open_tab("/"), open_tab("/"))
  tab.resize(1300, 800)
  expect tab.count(css(".band")) == 0
  set_window(tab, "Alder", "8:30", "9:00")

  // Those bells are three and four fifths of the way along, and the band goes round the thumb.
  (slider, band) = (tab.bounding_box("Alder's bell"), tab.bounding_box(css(".band")))
  travel = slider.width - 16.0
  expect (band.x + 11.0 - (slider.x + 8.0 + travel * 0.6)).abs() < 1.0
  expect (band.width - 22.0 - travel * 0.2).abs() < 1.0

  for (key, bell) in [("left", "8:30"), ("right", "8:35"), ("end", "9:00"), ("home", "8:30")] {
    tab.press_in("Alder's bell", key)
    expect thumb(tab) == bell and bells(other)[0] == bell
  }

  tab.point_at("Alder's bell", 8.0 + travel * 0.6, 10.0)
  tab.pointer_down()
  for (x, bell) in [
    (2.0, "8:30"),
    (slider.width - 2.0, "9:00"),
    (travel * 0.3, "8:30"),
    (slider.width - 2.0, "9:00"),
  ] {
    tab.point_at("Alder's bell", x, 10.0)
    expect thumb(tab) == bell
  }

  // The drag is a step of its own, though it ended beyond the window.
  tab.pointer_up()
  expect thumb(tab) == "9:00"
  tab.reload()
  expect thumb(tab) == "9:00"
  tab.click("Undo")
  expect thumb(tab) == "8:30"

  // So is a press beyond it.
  tab.point_at("Alder's bell", slider.width - 2.0, 10.0)
  tab.pointer_down()
  tab.pointer_up()
  expect thumb(tab) == "9:00" and bells(other)[0] == "9:00"
}

test "the keys set a window without choosing a tool, and can undo that" {
  set_time_limit(4m)
  tab = open_tab("/")
  tab.press_in("Alder's earliest bell", "down")
  expect window_of(tab, "Alder") == "7:05 to 9:30"
  tab.press("8")
  expect window_of(tab, "Alder") == "8:00 to 9:30"
    and tab.attribute("Turn", "aria-pressed") == "true"
  tab.press("ctrl+z")
  expect window_of(tab, "Alder") == "7:05 to 9:30"
  for key in ["tab", "tab", "enter"] { tab.press(key) }
  expect window_of(tab, "Alder") == "7:30 to 7:30"
}

// A place on Alder's clock, just beyond the tip of its hour hand when that's at this many hours.
fn on_the_dial(hours: F32) -> Vec2 {
  clock_of(first_town, 0) + direction((hours - 3) / 12 * 6.2832) * 0.31
}

test "a clock shows its window, and the hours that it bars" {
  set_time_limit(6m)
  tab = open_town()
  look_at_time(tab, 9 * hour)
  expect [7.4, 9.3].all(hours => brightness(color_on_map(tab, on_the_dial(F32(hours)))) > 600)
  set_window(tab, "Alder", "8:00", "8:50")
  tab.click("Hold Birch")
  look_at_time(tab, 9 * hour)
  expect [7.4, 9.3].all(hours => brightness(color_on_map(tab, on_the_dial(F32(hours)))) < 350)
  expect is_red(color_on_map(tab, on_the_dial(8.5)))
  expect brightness(color_on_map(tab, on_the_dial(3.5))) > 600
  expect tab.texts(css(".label small")) == ["8:00–8:50", "held"]
}

test "a clock stops at its window's ends, for the mouse and the keys" {
  set_time_limit(6m)
  tab = open_town()
  set_window(tab, "Alder", "8:30", "9:00")
  clock = clock_of(first_town, 0)
  around = [vec2(0, 0.4), vec2(-0.4, 0), vec2(0, -0.4), vec2(0.4, 0)].map(it => clock + it)
  drag_on_map(tab, around)
  expect bells(tab)[0] == "9:00"

  // However far it's pushed, it comes back as soon as the hand does.
  drag_on_map(tab, around.reversed() + around[..2])
  expect bells(tab)[0] == "8:45"

  // The ring goes to the top of the clock, and drags it back by half a turn.
  site = first_town.schools[0].site
  take_the_keys(tab)
  steer(tab, (site % grid.columns - 11) * 3, (site / grid.columns - 7) * 3 - 4)
  tab.press("space")
  steer(tab, -1, 2)
  steer(tab, 1, 0)
  tab.press("space")
  expect bells(tab)[0] == "8:30"
}

test "a school that's moved keeps its window, and a new one's is open" {
  set_time_limit(6m)
  tab = open_town()
  tab.type("Alder's earliest bell", "8:30")
  tab.click("All at eight")
  expect tab.is_visible("3 spare")

  before = tab.bounding_boxes(css(".label"))[0]
  drag_on_map(tab, [site_of(first_town, 0) - vec2(0, 0.3), first_land.to_map(vec2(1, 6.7))])
  expect tab.bounding_boxes(css(".label"))[0] != before
    and window_of(tab, "Alder") == "8:30 to 9:30"
  tab.click("High")
  drag_on_grid(tab, [vec2(21, 1)])
  expect window_of(tab, "Ginkgo") == "7:00 to 9:30"
}

// The panel's sentence about the alarm limit, and the schools that it marks.
fn early(tab: BrowserTab) -> List<Text> {
  tab.texts(css(".too-early span, .school > span:has(.early)"))
}

test "the alarm limit counts and marks, but moves no bell and no slider" {
  set_time_limit(6m)
  tab = open_town()
  (first, sliders) = (bells(tab), tab.bounding_boxes(css("input")))
  expect tab.texts(css(".alarm-limit b")) == ["Off"] and early(tab) == []
  always(
    () => bells(tab) == first and tab.bounding_boxes(css("input")) == sliders,
    () => {
      set_alarm_limit(tab, 6, 30)
      expect early(tab) == ["100 wake before 6:30.", "Alder High"]
      expect tab.texts(css(".label:has(.early)")) == ["Alder 7:30"]
      set_alarm_limit(tab, 6, 45)
      expect early(tab) == ["159 wake before 6:45.", "Alder High", "Cedar Middle"]
      set_alarm_limit(tab, 6, 30)
      tab.type("Ride limit", "10")
      expect early(tab)[0] == "70 wake before 6:30."
      tab.press_in("Nobody up before", "home")
      expect tab.texts(css(".alarm-limit b")) == ["Off"] and early(tab) == []
      expect tab.count(css(".early")) == 0
    },
  )
}

test "the alarm limit blocks no change, and is saved, shared and undone with the town" {
  (tab, other) = (open_with(winding_town(0, 9 * hour)), open_tab("/"))
  set_alarm_limit(tab, 8, 0)
  expect early(other) == []
  tab.click("All at eight")
  other.reload()
  expect early(other) == ["1 wakes before 8:00.", "West High"]
  other.click("New town")
  expect tab.texts(css(".alarm-limit b")) == ["Off"]
  for _ in 0..2 { tab.click("Undo") }
  expect tab.texts(css(".alarm-limit b")) == ["8:00"]
  tab.click("Undo")
  expect other.texts(css(".alarm-limit b")) == ["Off"] and other.is_disabled("Undo")
}

test "the limits all fit a laptop's window, with no need to scroll" {
  set_time_limit(4m)
  tab = open_tab("/")
  tab.resize(1300, 800)
  last = tab.bounding_box(css(".alarm-limit"))
  expect last.y + last.height < 785.0
}

test "on a phone, a finger can set the limits, and no slider moves" {
  set_time_limit(4m)
  tab = test_tabs.open_blank_tab()
  tab.add_touch_screen()
  tab.resize(320, 640)
  tab.visit("/")
  before = tab.bounding_boxes(css(".panel input")).map(box => box.y - tab.bounding_box(css("h1")).y)
  expect tab.bounding_boxes(css(".school select, .hold"))
    .all(box => min(box.width, box.height) >= 36.0)

  tab.tap("Hold Elm")
  tab.type("Alder's latest bell", "8:00")
  tab.tap("Alder's bell")
  tab.tap("Nobody up before")
  expect window_of(tab, "Elm") == "8:35 to 8:35" and thumb(tab) == "8:00"
  expect early(tab)[1..] == ["Alder High", "Birch Middle", "Cedar Middle"]
  expect tab.bounding_boxes(css(".panel input")).map(box => box.y - tab.bounding_box(css("h1")).y)
    == before
  expect not tab.overflows_horizontally(css(".panel"))
}
