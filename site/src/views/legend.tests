// The land is shaded by when its children wake, and the legend says what each color means.
import shading { vec2 }
import test_tabs { BrowserTab, TestColor, css, open_tab }
import ../looking { color_on_map, first_land, first_town, look_at_time, open_town }
import ../rules/grid { place_of }
import ../rules/town { hour, minute }

with test_tabs

fn difference(a: TestColor, b: TestColor) -> Int {
  (a.r - b.r).abs() + (a.g - b.g).abs() + (a.b - b.b).abs()
}

// The color between the houses that are next to Elm, once every bell is set to this one.
fn land_by_elm(tab: BrowserTab, bell: Int) -> TestColor {
  for school in first_town.schools { tab.type("{school.name}'s bell", "{bell}") }
  look_at_time(tab, 9 * hour + 40 * minute)
  color_on_map(tab, first_land.to_map(place_of(first_town.schools[4].site) + vec2(-1.5, -0.5)))
}

// The legend's bands of ten minutes are counted from five o'clock.
fn color_of_band(tab: BrowserTab, band: Int) -> TestColor {
  style =
    tab.attribute(css(".bands span:nth-of-type({band + 1})"), "style") else panic("it has one")
  channels = style.replace("(", " ").replace(")", " ").replace(",", " ").words().list()
  [r, g, b] = channels.filter_map(word => word.to_int()) else panic("a color has three channels")
  TestColor { r, g, b }
}

// The time on the legend whose color is most like this land's. Land is a little dimmer.
fn read_legend(tab: BrowserTab, land: TestColor) -> Int {
  undimmed = TestColor { r: land.r * 11 / 10, g: land.g * 11 / 10, b: land.b * 11 / 10 }
  differences = List.filled_by(24, band => difference(color_of_band(tab, band), undimmed))
  band = differences.find_where(it => it == differences.min()) else panic("one is nearest")
  expect differences[band] < 25
  5 * hour + band * 10 * minute
}

test "the legend runs from five or earlier to nine, and says so aloud" {
  tab = open_tab("/")
  expect tab.texts(css(".waking > span, .waking b")) == ["Up at 5 or earlier", "6", "7", "8", "9"]
  expect tab.count(css(".bands span")) == 24
  spoken = tab.name_of(css(".waking"))
  expect spoken.contains("at five or earlier") and spoken.ends_with("sky blue at nine")
}

test "the land by Elm is plainly another color with bells at half past nine than at nine" {
  set_time_limit(6m)
  tab = open_town()
  (at_nine, later) = (land_by_elm(tab, 9 * hour), land_by_elm(tab, 9 * hour + 30 * minute))
  expect difference(at_nine, later) > 70

  // The alarms run from 7:38 to 8:08, and then from 8:08 to 8:38.
  expect 7 * hour + 30 * minute <= read_legend(tab, at_nine) <= 8 * hour
  expect read_legend(tab, later) == read_legend(tab, at_nine) + 30 * minute
}
