// The line at the foot of the map, which tells about whatever the viewer is looking at.
import ../rules/town { clock_text, minute }
import ../state/district
import ../state/spotlight
import ../state/tools

pub view Caption() {
  <p class="caption">
    if spotlight.child is some(child) {
      {child_story(child)}
    } else if spotlight.followed is some(bus) and tools.tool.is_for_reading() {
      {bus_story(bus)}
    } else {
      {tools.tool.hint}
    }
  </p>
}

fn child_story(child: Size) -> Text {
  town = district.plan.town
  commute = spotlight.mornings[child]
    else return "No road leads from here to any {town.children[child].level.name} school."
  (wakes, boards) = (clock_text(commute.wakes()), clock_text(commute.boards))
  ride = "rides {commute.ride().ceil_div(minute)} min to {town.schools[commute.school].name}"
  story = "This child wakes at {wakes}, boards bus {commute.bus + 1} at {boards} and {ride}."
  direct = commute.long_drive else return story
  "{story} Even the direct drive takes {direct.ceil_div(minute)} min."
}

fn bus_story(bus: Size) -> Text {
  plan = district.plan
  trips = plan.duties[bus].map(number => {
    run = plan.runs[number]
    "{run.route.pickups.size} to {plan.town.schools[run.school].name} by {clock_text(run.arrival())}"
  })

  "Bus {bus + 1} takes {trips.join(", then ")}."
}
