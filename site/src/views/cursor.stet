// How the map answers the pointer before it's pressed.
import shading { white }
import ../rules/building
import ../rules/grid { place_of }
import ../scene/colors
import ../scene/houses { alarm_red, place_of_home }
import ../scene/land { Land }
import ../scene/marks { Mark }
import ../scene/schools { clock_radius }
import ../scene/targets { Target }
import ../state/district
import ../state/tools

pub live shape: Literal = match (tools.tool, tools.target) {
  (:hand, _) if tools.is_gripping => "grabbing"
  (:hand, some(:clock(_))) => "grab"
  (:hand, some(:school(_))) => "move"
  (:hand | :look, some(:house(_))) => "pointer"
  (:hand | :look, _) => "default"
  else => "crosshair"
}

pub fn marks() -> List<Mark> {
  match tools.tool {
    :hand | :look => if tools.target is some(target) { ring_around(target) } else { [] }
    :erase => [Mark { at: tools.pointer else return [], radius: 0.17, color: alarm_red }]
    else => survey_marks()
  }
}

fn ring_around(target: Target) -> List<Mark> {
  town = district.plan.town
  match target {
    :clock(school) => [Mark { at: targets.clock_of(town, school), radius: clock_radius + 0.12 }]
    :house(child) => [Mark { at: place_of_home(town.children[child], Land.of(town)), radius: 0.26 }]
    :school(_) | :road(_, _) => []
  }
}

// A dot for each junction that can be built at, and a ring around the one that's pointed at.
fn survey_marks() -> List<Mark> {
  town = district.plan.town
  land = Land.of(town)
  sites = grid.all_junctions()
    .filter(site => tools.tool == :road or building.obstacle(town, site) is none)
  var dots = sites.map(site => Mark { at: land.to_map(place_of(site)), radius: 0, opacity: 0.55 })
  if tools.pointer.map(at => tools.junction_under(at)) is some(site) and sites.has(site) {
    color = tools.tool.level().map(colors.of_level) else white
    dots.push(Mark { at: land.to_map(place_of(site)), radius: 0.3, color })
  }

  dots
}
