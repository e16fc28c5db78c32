// The buses that the plan doesn't need. One that's let off in the middle of the morning hurries
// back to the depot from wherever it is. That's on the viewer's time, so it happens even when the
// morning is paused.
import shading { Vec2 }
import ../rules/grid { nearest_junction }
import ./buses { Bus }
import ./journeys { way_between }
import ./land { Land }
import ./paths { Path }
import ./scenery { Scenery }

const blocks_a_second: F32 = 7

data Spare { path: Path, progress: F32 }

// They're in the order of their bays.
pub type Spares { buses: List<Spare> = [] }

pub fn Spares.parked(scenery: Scenery) -> Spares {
  Spares { buses: List.filled_by(scenery.spare_count, bay => parked_in(bay, scenery)) }
}

// Buses are let off from the highest number down, and called up from the last bay.
pub fn Spares.follow_change(edit self, before: Scenery, after: Scenery, time: F32) {
  @buses.truncate(min(after.spare_count, @buses.size))
  var working = before.journeys.size
  while @buses.size < after.spare_count {
    bay = @buses.size
    if working > after.journeys.size {
      working -= 1
      @buses.push(sent_home(working, bay, before, after, time) else parked_in(bay, after))
    } else {
      @buses.push(parked_in(bay, after))
    }
  }
}

pub fn Spares.step(edit self, seconds: F32) {
  for edit bus in @buses {
    bus.progress = min(bus.progress + seconds * blocks_a_second, bus.path.end())
  }
}

pub fn Spares.as_drawn(self, land: Land) -> List<Bus> {
  @buses.map(bus => Bus.on_path(bus.path, bus.progress, land))
}

fn way_in(bay: Size, scenery: Scenery) -> List<Vec2> {
  scenery.depot.way_out(:spare, bay).reversed()
}

fn parked_in(bay: Size, scenery: Scenery) -> Spare {
  path = Path { points: way_in(bay, scenery) }
  Spare { progress: path.end(), path }
}

// This is none if there's no longer a road back.
fn sent_home(bus: Size, bay: Size, before: Scenery, after: Scenery, time: F32) -> Spare? {
  journey = before.journeys[bus]
  at = journey.path.place_at(journey.progress_at(time))
  if before.depot.lot_distance(at) < 0 {
    // It's in the depot already, so it only has to cross the driveway.
    return Spare {
      path: Path { points: before.depot.way_out(:working, bus)[..3] + way_in(bay, after)[2..] },
      progress: 0,
    }
  }

  (atlas, from, depot) = (after.plan.atlas, nearest_junction(at), after.plan.town.depot)
  if atlas.drive(from, depot) is none { return none }
  Spare {
    path: Path { points: way_between(atlas, from, depot) + way_in(bay, after)[1..] },
    progress: 0,
  }
}
