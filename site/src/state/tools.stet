// The tool that's in hand, and what it does as it's pressed, dragged and let go on the map.
import shading { Vec2 }
import widgets/toasts
import ../rules/building
import ../rules/grid { Junction, nearest_junction }
import ../rules/town { Level }
import ../scene/land { Land }
import ../scene/targets { Target }
import ./district

pub table Tool | label: Str   | key: Str | hint: Str {
  hand         | "Turn"       | "1"      | "Turn a school's clock to change its bell, or drag the school to move it."
  road         | "Road"       | "2"      | "Drag to lay a road. It bridges the river by itself."
  homes        | "Homes"      | "3"      | "Drag to move new families in."
  elementary   | "Elementary" | "4"      | "Press on a road to open an elementary school."
  middle       | "Middle"     | "5"      | "Press on a road to open a middle school."
  high         | "High"       | "6"      | "Press on a road to open a high school."
  erase        | "Erase"      | "7"      | "Drag over roads and homes to clear them, or press a school to close it."
  look         | "Look"       | "8"      | "Point at any house to read its child's morning, even behind a school."
}

pub fn Tool.level(self) -> Level? { Level.from_name(@name) }

// Whether it reads the house that it points at, and follows the bus that it taps.
pub fn Tool.is_for_reading(self) -> Bool { self is :hand | :look }

// What the pointer has hold of. A clock's `time` isn't rounded yet, so that small turns add up.
type Grip =
  | clock(school: Size, time: F32)
  | school(number: Size, offset: Vec2)
  | new_school(Level)
  | road(end: Junction)
  | homes
  | eraser
  | closed_school

pub var tool = Tool.hand

// Where the pointer is on the map, or none if it's elsewhere.
pub var pointer: Vec2? = none

var grip: Grip? = none

pub live target: Target? = if @pointer is some(at) { target_at(at) } else { none }

pub live sees_through_schools = @tool == :look

pub live is_gripping = @grip is not none

pub fn choose(chosen: Tool) {
  let_go()
  @tool = chosen
}

pub fn target_at(on_map: Vec2) -> Target? {
  town = district.plan.town
  if @sees_through_schools { targets.on_ground(town, on_map) } else { targets.at(town, on_map) }
}

pub fn junction_under(on_map: Vec2) -> Junction {
  nearest_junction(Land.of(district.plan.town).to_grid(on_map))
}

pub fn press(at: Vec2) {
  district.settle()
  @pointer = at
  @grip = take_hold(at)
  if @grip is some(:eraser) { close_school_at(at) }
  apply(at, at) catch refusal { toasts.show(refusal.reason) }
}

pub fn move_to(at: Vec2) {
  from = @pointer else at
  @pointer = at

  // A drag passes over all sorts of places, so it's quiet about those that won't do.
  apply(from, at) catch _ {}
}

pub fn leave() {
  if not @is_gripping { @pointer = none }
}

pub fn let_go() {
  if @grip is some(:new_school(_)) and district.plan.town != district.settled { @tool = :hand }
  @grip = none
  district.settle()
}

// Takes back the drag so far, as when a second finger turns it into a pinch.
pub fn cancel() {
  if @grip.take() is not none { district.take_back() }
}

fn take_hold(at: Vec2) -> Grip? {
  town = district.plan.town
  match @tool {
    :road => :road(junction_under(at))
    :homes => :homes
    :erase => :eraser
    :look => none
    :elementary | :middle | :high => :new_school(try @tool.level())
    :hand => match try targets.at(town, at) {
      :clock(school) => :clock(school, F32(town.schools[school].bell))
      :school(school) => :school(school, targets.site_of(town, school) - at)
      else => none
    }
  }
}

// A school is always placed in the town as it was before the drag, so that it moves no families out
// of the junctions that it only passes over.
fn apply(from: Vec2, to: Vec2) {
  match @grip else return {
    :clock(school, time) => turn_clock(school, time, from, to)
    :school(number, offset) => district.try_out(
      building.with_school_moved(district.settled, number, junction_under(to + offset))
    )
    :new_school(level) =>
      district.try_out(building.with_new_school(district.settled, level, junction_under(to)))
    :road(end) => lay_road(end, junction_under(to))
    :homes => add_homes(junction_under(from), junction_under(to))
    :eraser => district.try_out(targets.erased(district.plan.town, from, to))
    :closed_school => {}
  }
}

fn turn_clock(school: Size, time: F32, from: Vec2, to: Vec2) {
  turned = time + targets.winding(targets.clock_of(district.plan.town, school), from, to)
  window = district.plan.town.schools[school].window
  stopped = turned.clamp(F32(window.earliest), F32(window.latest))
  @grip = :clock(school, stopped)
  district.try_bell(school, stopped.to_int_clamped())
}

fn lay_road(from: Junction, to: Junction) {
  if from == to { return }
  var town = district.plan.town
  town.roads.build(from, to)
  @grip = :road(to)
  district.try_out(town)
}

// A quick drag reports few places, so the junctions in between are filled in, where there's room.
fn add_homes(from: Junction, to: Junction) {
  var town = district.plan.town
  for home in grid.line_between(from, to) {
    town = building.with_homes(town, home) catch refusal {
      if from == to { fail refusal }
      continue
    }
  }

  district.try_out(town)
}

// The rest of the drag erases nothing more, but it can still be taken back.
fn close_school_at(at: Vec2) {
  var town = district.plan.town
  some(:school(number) | :clock(number)) = targets.at(town, at) else return
  _ = town.schools.remove(number)
  district.try_out(town)
  @grip = :closed_school
}
