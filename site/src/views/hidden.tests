// A parent can find their child, even behind a school. The key for that is 8.
import shading { vec2 }
import test_tabs { BrowserTab, css }
import ../looking { first_land, open_town, point_at }
import ../scene/houses { lot_offset }

with test_tabs

const north_west_story = "This child wakes at 6:34, boards bus 1 at 7:19 and rides 3 min to Alder."

fn caption(tab: BrowserTab) -> Text { tab.texts(css(".caption"))[0] }

test "a house behind Alder's clock can be read" {
  set_time_limit(6m)
  tab = open_town()
  tab.press("8")
  point_at(tab, first_land.to_map(vec2(8, 6) + lot_offset(0)))
  expect caption(tab) == north_west_story
}
