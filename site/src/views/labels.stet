// The words on the map, and the keyboard's ring. They're markup over the canvas, so they stay
// sharp.
import shading { Vec2, vec2 }
import ../rules/grid { place_of }
import ../rules/town { BellWindow, clock_text }
import ../scene/land { Land }
import ../scene/schools { clock_offset, clock_radius }
import ../state/district
import ../state/ring
import ../state/tools
import ../state/viewport
import ./limits { EarlyMark }

pub view Labels() {
  town = district.plan.town
  land = Land.of(town)

  for number, school in town.schools key school.name {
    // A name would cover some houses.
    if tools.sees_through_schools { continue }
    <Label at={land.to_map(place_of(school.site)) + clock_offset + vec2(clock_radius + 0.12, 0)}>
      <span class="wide-only">"{school.name} "</span>
      <b class="level-{school.level.name}">{clock_text(school.bell)}</b>
      <EarlyMark school={number}/>
      if school.window.is_held() {
        <small>"held"</small>
      } else if school.window != BellWindow {} {
        <small>"{clock_text(school.window.earliest)}–{clock_text(school.window.latest)}"</small>
      }
    </Label>
  }
  <Label at={land.to_map(place_of(town.depot) + vec2(-0.45, 0.6))}>
    <b class="yellow">"{district.figures.spare_buses()}"</b>
    " spare"
  </Label>
  if ring.is_shown {
    (x, y) = viewport.camera.to_pixels(ring.place)
    <span
      class="ring"
      class.is-holding={tools.is_gripping}
      style.left="{x}px"
      style.top="{y}px"
    ></span>
  }
}

view Label(at: Vec2, children: view()) {
  (x, y) = viewport.camera.to_pixels(at)

  <p class="label" style.left="{x}px" style.top="{y}px">children()</p>
}
