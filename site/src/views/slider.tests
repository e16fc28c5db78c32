// A touch on one of the panel's sliders counts only if it's finished.
import random
import test_tabs { BrowserTab, css, open_tab }
import ../looking { bells, fleet, open_phone, set_window }

with test_tabs

// Scrolls the slider as near as it goes to the middle of the screen, and puts a finger on it, this
// share of the way along.
fn touch(tab: BrowserTab, slider: Str, along: F64) {
  tab.hover(slider)
  box = tab.bounding_box(slider)
  tab.scroll_by(slider, 0.0, box.y - 400.0)
  tab.finger_down(slider, box.width * along, box.height / 2.0)
}

fn slide(tab: BrowserTab, slider: Str, along: F64) {
  box = tab.bounding_box(slider)
  tab.finger_move(slider, box.width * along, box.height / 2.0)
}

// The finger goes 135 pixels down, or to the foot of the screen, and `slant` times as far across.
fn swipe(tab: BrowserTab, slider: Str, along: F64, slant: F64 = 0.0) {
  box = tab.bounding_box(slider)
  down = min(135.0, 799.0 - box.y - box.height / 2.0)
  tab.finger_move(slider, box.width * along + down * slant, box.height / 2.0 + down)
  tab.finger_up()
  expect tab.bounding_box(slider).y > box.y
}

fn swipe_down_from(tab: BrowserTab, slider: Str, along: F64) {
  touch(tab, slider, along)
  swipe(tab, slider, along)
}

test "a swipe that starts on a slider scrolls the page, and leaves the town and Redo alone" {
  set_time_limit(4m)
  tab = open_phone()
  tab.tap("All at eight")
  tab.tap("Undo")
  swipe_down_from(tab, "Elm's bell", 0.125)
  expect bells(tab)[4] == "8:35" and fleet(tab)[0] == "11" and tab.is_disabled("Undo")
  swipe_down_from(tab, "Ride limit", 0.02)
  swipe_down_from(tab, "Nobody up before", 0.5)
  expect tab.texts(css(".ride-limit b, .alarm-limit b")) == ["30 min", "Off"]
  tab.tap("Redo")
  expect bells(tab).all(bell => bell == "8:00") and fleet(tab)[0] == "27"
}

// A test's page doesn't glide on after a swipe, so the wheel moves it under the finger instead.
fn glide(tab: BrowserTab, slider: Str) { tab.scroll_by(slider, 0.0, -30.0) }

test "a finger that stops a gliding page changes no slider, unless it goes on to drag one" {
  set_time_limit(4m)
  tab = open_phone()
  touch(tab, "Elm's bell", 0.125)
  glide(tab, "Elm's bell")
  tab.finger_up()
  expect bells(tab)[4] == "8:35" and tab.is_disabled("Undo")

  touch(tab, "Elm's bell", 0.125)
  glide(tab, "Elm's bell")
  slide(tab, "Elm's bell", 0.99)
  tab.finger_up()
  expect bells(tab)[4] == "9:30" and tab.is_enabled("Undo")
}

// Alder's bell as it's written, the place of its thumb in seconds, and the fleet.
fn alder(tab: BrowserTab) -> (Text, Text, Text) {
  (bells(tab)[0], tab.value("Alder's bell"), fleet(tab)[0])
}

fn drag_alder_to_8_25(tab: BrowserTab) {
  touch(tab, "Alder's bell", 0.22)
  slide(tab, "Alder's bell", 0.56)
  expect alder(tab) == ("8:25", "30300", "19")
}

test "a drag that's interrupted is taken back, and the same drag counts once it's finished" {
  set_time_limit(4m)
  is_reloaded_between = each(true, false)
  other = open_tab("/")
  tab = open_phone()
  drag_alder_to_8_25(tab)
  tab.cancel_touch()
  expect alder(tab) == ("7:30", "27000", "11") and tab.is_disabled("Undo")
  expect alder(other) == alder(tab)
  if is_reloaded_between { tab.reload() }
  expect alder(tab) == ("7:30", "27000", "11")

  drag_alder_to_8_25(tab)
  tab.finger_up()
  tab.reload()
  expect alder(tab) == ("8:25", "30300", "19")
  tab.tap("Undo")
  expect alder(tab) == ("7:30", "27000", "11") and tab.is_disabled("Undo")
}

test "a slider works by a tap or the keys straight after a swipe or an interruption" {
  set_time_limit(4m)
  tab = open_phone()
  swipe_down_from(tab, "Alder's bell", 0.9)
  tab.press_in("Alder's bell", "right")
  expect bells(tab)[0] == "7:35"
  touch(tab, "Alder's bell", 0.9)
  tab.cancel_touch()
  tab.press("right")
  expect bells(tab)[0] == "7:40"
  swipe_down_from(tab, "Alder's bell", 0.9)
  tab.tap("Alder's bell")
  tab.reload()
  expect bells(tab)[0] == "8:15"
}

const sliders: List<Text> = [
  "Alder's bell", "Birch's bell", "Cedar's bell", "Dogwood's bell", "Elm's bell", "Fir's bell",
  "Ride limit", "Nobody up before",
]

// All that the panel says, and where each thumb is.
fn shown(tab: BrowserTab) -> List<Text> {
  tab.texts(css(".fleet p, .figures, .slider b")) + sliders.map(slider => tab.value(slider))
}

type Gesture =
  | tap
  | drag
  | interrupted_tap
  | interrupted_drag
  | swipe
  | slanted_swipe
  | stopped_glide
  | arrow_key

test "any touch on any slider is at most one step, and none if it scrolls or is interrupted" {
  set_time_limit(10m)
  var rng = random.new(each(1..=2))

  // The other tab shows what's saved.
  other = open_tab("/")
  other.click("Pause")
  set_window(other, "Alder", "8:00", "8:50")
  other.click("Hold Birch")
  tab = open_phone()
  expect tab.count(css(".panel input")) == sliders.size

  var trials = sliders.flat_map(slider => Gesture.all.map(gesture => (slider, gesture)))
  rng.shuffle(edit trials)
  for (slider, gesture) in trials {
    (before, saved) = (shown(tab), tab.stored(:local, "district"))
    from = 0.05 + 0.9 * rng.float()
    to = if from < 0.5 { from + 0.4 } else { from - 0.4 }
    if gesture == :arrow_key { tab.press_in(slider, "right") } else { touch(tab, slider, from) }
    match gesture {
      :tap => tab.finger_up()
      :drag => {
        slide(tab, slider, to)
        dragged = shown(tab)
        tab.finger_up()
        expect shown(tab) == dragged
      }
      :interrupted_tap => tab.cancel_touch()
      :interrupted_drag => {
        slide(tab, slider, to)
        tab.cancel_touch()
      }
      :swipe => swipe(tab, slider, from)
      :slanted_swipe => swipe(tab, slider, from, slant: 2.0 * (to - from))
      :stopped_glide => {
        glide(tab, slider)
        tab.finger_up()
      }
      :arrow_key => {}
    }

    expect shown(tab) == shown(other)
    if gesture is not :tap | :drag | :arrow_key { expect shown(tab) == before }
    if shown(tab) != before {
      tab.press("ctrl+z")
      expect shown(tab) == before
    } else {
      expect tab.stored(:local, "district") == saved
    }
  }
}
