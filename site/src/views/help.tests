import test_tabs { css, open_tab }

with test_tabs

test "the keys choose tools, pause, undo and redo" {
  tab = open_tab("/")
  tab.press("2")
  tab.press("p")
  expect tab.attribute("Road", "aria-pressed") == "true" and tab.is_visible("Play")
  tab.click("All at eight")
  tab.press("ctrl+z")
  expect tab.texts(css(".fleet strong")) == ["11"]
  tab.press("ctrl+shift+z")
  expect tab.texts(css(".fleet strong")) == ["27"]
}

test "help opens from the toolbar, and closes again" {
  tab = open_tab("/")
  tab.click("Help")
  expect tab.has_text(css("dialog"), "20 to a bus")
  expect tab.has_text(css("dialog"), "Choose Look, or press 8")
  expect tab.has_text(css("dialog"), "stays in its window")
    and tab.has_text(css("dialog"), "Nobody up before")
  expect tab.has_text(css("dialog"), "Earlier and Later move every bell five minutes")
  tab.click("Back to the town")
  expect tab.count(css("dialog")) == 0
}

test "help fits a laptop's window, and the width of a phone" {
  set_time_limit(4m)
  tab = open_tab("/")
  tab.resize(1300, 800)
  tab.click("Help")
  expect tab.bounding_box(css("dialog")).height < 740.0
  tab.resize(360, 740)
  expect tab.bounding_box(css("dialog")).width < 360.0
}

test "the sound can be turned on, and a bell can then ring" {
  set_time_limit(4m)
  tab = open_tab("/")
  tab.click("Sound")
  tab.type("Time of day", "{7 * 3600 + 29 * 60}")
  test_tabs.wait(3s)
  expect tab.attribute("Sound", "aria-pressed") == "true" and tab.texts(css(".time")) == ["7:31"]
}

test "the page fits a phone" {
  set_time_limit(4m)
  tab = open_tab("/")
  tab.resize(360, 740)
  expect not tab.overflows_horizontally(css("html"))
  expect tab.bounding_box(css("canvas")).height > 300.0
}
