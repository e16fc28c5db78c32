import test_tabs { BrowserTab, becomes_true, css, open_tab }
import ../looking { open_phone }

with test_tabs

test "the keys choose tools, pause, undo and redo" {
  tab = open_tab("/")
  tab.press("2")
  tab.press("p")
  expect tab.attribute("Road", "aria-pressed") == "true" and tab.is_visible("Play")
  tab.click("All at eight")
  tab.press("ctrl+z")
  expect tab.texts(css(".fleet strong")) == ["11"]
  tab.press("ctrl+shift+z")
  expect tab.texts(css(".fleet strong")) == ["27"]
}

test "help opens from the toolbar, and closes again" {
  tab = open_tab("/")
  tab.click("Help")
  expect tab.has_text(css("dialog"), "20 to a bus")
  expect tab.has_text(css("dialog"), "Choose Look, or press 8")
  expect tab.has_text(css("dialog"), "stays in its window")
    and tab.has_text(css("dialog"), "Nobody up before")
  expect tab.has_text(css("dialog"), "Earlier and Later move every bell five minutes")
  tab.click("Back to the town")
  expect tab.count(css("dialog")) == 0
}

test "help fits a laptop's window, and the width of a phone" {
  set_time_limit(4m)
  tab = open_tab("/")
  tab.resize(1300, 800)
  tab.click("Help")
  expect tab.bounding_box(css("dialog")).height < 740.0
  tab.resize(360, 740)
  expect tab.bounding_box(css("dialog")).width < 360.0
}

const heading = css("dialog h2")

// Whether all of it is within Help's own edges, from top to bottom.
fn is_in_sight(tab: BrowserTab, target: Str) -> Bool {
  (box, frame) = (tab.bounding_box(target), tab.bounding_box(css("dialog")))
  frame.y <= box.y and box.y + box.height <= frame.y + frame.height
}

test "on a phone, help opens at its heading, even after it was read to the end" {
  set_time_limit(4m)
  tab = open_phone()
  for _ in 0..2 {
    tab.tap("Help")
    expect tab.texts(heading) == ["How it works"] and is_in_sight(tab, heading)
    tab.scroll_by(css("dialog"), 0.0, 2000.0)
    expect is_in_sight(tab, "Back to the town") and not is_in_sight(tab, heading)
    tab.tap("Back to the town")
  }
}

test "in a short window, help opens at its heading, and the keys reach its end and close it" {
  set_time_limit(4m)
  tab = open_tab("/")
  tab.resize(1366, 650)
  tab.press("?")
  expect is_in_sight(tab, heading) and not is_in_sight(tab, "Back to the town")
  tab.press("end")
  expect becomes_true(2s, () => is_in_sight(tab, "Back to the town"))
  tab.press("escape")
  expect tab.count(css("dialog")) == 0
}

test "in any window, the keys alone show every line of help from its heading down, and close it" {
  set_time_limit(10m)
  (width, height) = each((320, 640), (844, 390), (1366, 650), (1300, 800))
  tab = open_tab("/")
  tab.click("Pause")
  tab.resize(width, height)
  parts = css("dialog :is(h2, p, dt, dd, button)")
  for opening_key in ["?", "enter"] {
    tab.press_in("Help", opening_key)
    frame = tab.bounding_box(css("dialog"))
    expect frame.y >= 0.0 and frame.y + frame.height <= F64(height)
    expect is_in_sight(tab, heading) and not tab.overflows_horizontally(css("dialog"))

    var unread = Set.of(List.filled_by(tab.count(parts), part => part))
    for _ in 0..80 {
      for part, box in tab.bounding_boxes(parts) {
        if frame.y <= box.y and box.y + box.height <= frame.y + frame.height {
          _ = unread.swap_remove(part)
        }
      }

      if unread.is_empty() { break }
      tab.press("down")
    }

    expect unread.is_empty()
    for key in ["tab", "enter"] { tab.press(key) }
    expect tab.count(css("dialog")) == 0 and tab.is_focused("Help")
  }
}

test "the sound can be turned on, and a bell can then ring" {
  set_time_limit(4m)
  tab = open_tab("/")
  tab.click("Sound")
  tab.type("Time of day", "{7 * 3600 + 29 * 60}")
  test_tabs.wait(3s)
  expect tab.attribute("Sound", "aria-pressed") == "true" and tab.texts(css(".time")) == ["7:31"]
}

test "the page fits a phone" {
  set_time_limit(4m)
  tab = open_tab("/")
  tab.resize(360, 740)
  expect not tab.overflows_horizontally(css("html"))
  expect tab.bounding_box(css("canvas")).height > 300.0
}
