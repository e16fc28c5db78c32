// The land is shaded by when its children wake, and the legend says what each color means.
import shading { vec2 }
import test_tabs { BrowserTab, TestColor }
import ../looking { color_on_map, first_land, first_town, look_at_time, open_town }
import ../rules/grid { place_of }
import ../rules/town { hour, minute }

with test_tabs

fn difference(a: TestColor, b: TestColor) -> Int {
  (a.r - b.r).abs() + (a.g - b.g).abs() + (a.b - b.b).abs()
}

// The color between the houses that are next to Elm, once every bell is set to this one.
fn land_by_elm(tab: BrowserTab, bell: Int) -> TestColor {
  for school in first_town.schools { tab.type("{school.name}'s bell", "{bell}") }
  look_at_time(tab, 9 * hour + 40 * minute)
  color_on_map(tab, first_land.to_map(place_of(first_town.schools[4].site) + vec2(-1.5, -0.5)))
}

test "the land by Elm is plainly another color with bells at half past nine than at nine" {
  set_time_limit(6m)
  tab = open_town()
  (at_nine, later) = (land_by_elm(tab, 9 * hour), land_by_elm(tab, 9 * hour + 30 * minute))
  expect difference(at_nine, later) > 70
}
