import test_tabs { BrowserTab, css }
import ../looking { open_phone }

with test_tabs

fn fits(tab: BrowserTab, width: Int) -> Bool {
  buttons = tab.bounding_boxes(css(".toolbar button"))
  not tab.overflows_horizontally(css("html"))
    and buttons.size == 13
    and buttons.all(box => box.x >= 0.0 and box.x + box.width <= F64(width))
}

test "a small phone has the whole toolbar on screen, and a tap chooses each tool" {
  set_time_limit(4m)
  (width, height) = each((320, 640), (360, 740), (390, 800))
  tab = open_phone(width, height)
  expect fits(tab, width)
  for tool in Tool.all.reversed() {
    tab.tap(tool.label)
    expect tab.attribute(tool.label, "aria-pressed") == "true"
  }
}

test "every touch screen from 320 pixels up fits the page, with tools of full size" {
  set_time_limit(10m)
  tab = open_phone()

  // Every small phone is tried, and both sides of each width where the layout changes.
  widths =
    List.filled_by(80, more => 320 + more) + [480, 600, 800, 801, 844, 1024, 1272, 1273, 1366]
  var too_narrow = List<Int>()
  for width in widths {
    tab.resize(width, 640)
    if not fits(tab, width) { too_narrow.push(width) }
    expect tab.bounding_boxes(css(".segmented button"))
      .all(box => box.width >= 40.0 and box.height >= 38.0)
  }

  expect too_narrow == []
}
