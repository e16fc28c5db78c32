// The day's schedule: a numbered row for each bus, with a bar for each of its runs.
import browser
import ../rules/hours { day_ends }
import ../rules/town { clock_text, hour }
import ../state/district
import ../state/morning
import ../state/spotlight

// This is in pixels.
const row_height = 24

// How far across the chart a time of day is.
fn percent(time: F64) -> F64 {
  (time - F64(morning.day_begins)) / F64(day_ends - morning.day_begins) * 100.0
}

pub view Chart() {
  var rows: HTMLDivElement? = none

  // A bus that's chosen on the map may have its row out of sight. Only the rows scroll to show it,
  // since on a phone the page could take the map away.
  task show_followed_row {
    restart on spotlight.followed

    bus = spotlight.followed else return
    box = @rows else return
    top = F64(bus * row_height)
    box.scroll_top = min(max(box.scroll_top, top + F64(row_height - box.client_height)), top)
  }

  <div class="schedule" class.has-spotlight={spotlight.followed is not none}>
    for hours in morning.day_begins.ceil_div(hour)..day_ends / hour {
      <span class="hour" style.left="{percent(F64(hours * hour))}%">
        {clock_text(hours * hour)}
      </span>
    }
    for school in district.plan.town.schools key school.name {
      <span class="bell level-{school.level.name}" style.left="{percent(F64(school.bell))}%"></span>
    }
    <div class="duties" style.--row-height="{row_height}px" on.mount={@rows = element}>
      for bus in 0..district.plan.duties.size { <DutyRow bus={bus}/> }
    </div>
    <span class="now" style.left="{percent(morning.time)}%"></span>
  </div>
}

view DutyRow(bus: Size) {
  plan = district.plan
  runs = (plan.duties.get(bus) else return).map(number => plan.runs[number])

  <button
    class="duty plain"
    aria-label="Follow bus {bus + 1}"
    aria-pressed={spotlight.followed == bus}
    on.click={spotlight.follow(bus)}
  >
    <Bar from={runs[0].start} to={runs[runs.size - 1].arrival()} class="chain"/>
    for place, run in runs key place {
      <Bar
        from={run.start}
        to={run.arrival()}
        class="run level-{plan.town.schools[run.school].level.name}"
      />
    }
    <b>"{bus + 1}"</b>
  </button>
}

view Bar(from: Int, to: Int, ...span) {
  <span style.left="{percent(F64(from))}%" style.right="{100.0 - percent(F64(to))}%" ...></span>
}
