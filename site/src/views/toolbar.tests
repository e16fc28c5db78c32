import test_tabs { BrowserTab, css }
import ../looking { open_phone }

with test_tabs

fn fits(tab: BrowserTab, width: Int) -> Bool {
  buttons = tab.bounding_boxes(css(".toolbar button"))
  not tab.overflows_horizontally(css("html"))
    and buttons.size == 13
    and buttons.all(box => box.x >= 0.0 and box.x + box.width <= F64(width))
}

test "a small phone has the whole toolbar on screen, and a tap chooses each tool" {
  set_time_limit(4m)
  (width, height) = each((320, 640), (360, 740), (390, 800))
  tab = open_phone(width, height)
  expect fits(tab, width)
  for tool in Tool.all.reversed() {
    tab.tap(tool.label)
    expect tab.attribute(tool.label, "aria-pressed") == "true"
  }
}
