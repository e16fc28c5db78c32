import ../rules/building
import ../rules/grid { columns }
import ../rules/plan { Plan }
import ../rules/town { Town }
import ./scenery { Scenery }
import ./targets

// Whether a school's shader paints over most of the pixel at this place on the map.
fn covers(school: Schoolhouse, on_map: Vec2, stage: Stage) -> Bool {
  point = on_map - school.at
  under_clock = school.add_bell(school.building_at(point, stage), point - clock_offset, stage)
  school.add_clock(under_clock, point - clock_offset, stage).a > 0.5
}

test "a press takes hold of a school just where that one can be seen, however close they stand" {
  set_time_limit(2m)
  (east, south) = (each(-1..=1), each(-2..=2))
  if (east, south) == (0, 0) { return }
  site = 5 * columns + 5
  first = building.with_new_school(Town {}, :high, site)
  town = building.with_new_school(first, :middle, site + south * columns + east)
  scene = Scenery(Plan(town))
  stage = Stage(scene.land, 0, 0, 0.001)
  var seen = 0
  for row in -80..50 {
    for column in -40..40 {
      place = targets.site_of(town, 0) + vec2(F32(column), F32(row)) * 0.05
      in_front = scene.schools.items().last_where(it => covers(it, place, stage))
      held = match targets.at(town, place) {
        some(:school(number) | :clock(number)) => some(targets.site_of(town, number))
        else => none
      }

      expect held == in_front?.at
      seen += Int(held is not none)
    }
  }

  expect seen > 700
}
