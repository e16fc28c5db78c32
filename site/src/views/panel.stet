// The panel beside the map: what the plan costs, and the bells that it depends on.
import icons { Icon }
import ../rules/town {
  RideMinutes, School, bell_step, clock_text, earliest_bell, latest_bell, minute,
}
import ../state/advisor
import ../state/district
import ./legend { Legend }
import ./limits { AlarmSlider, EarlyCount, EarlyMark, WindowBand, WindowControls }
import ./shifts { ShiftButtons }
import ./slider { Slider }

pub view Panel() {
  <aside class="panel">
    <h1>"Three Bells, " <span class="yellow">"One Bus"</span></h1>
    <p class="motto muted">"Stagger the school bells, and the same buses can make several runs."</p>
    <Fleet/>
    <Children/>
    <Bells/>
    <RideLimit/>
    <AlarmSlider/>
  </aside>
}

view Fleet() {
  figures = district.figures
  owned = figures.buses + figures.spare_buses()

  <section class="fleet" aria-label="Fleet">
    <p role="status">
      <strong class="yellow">"{figures.buses}"</strong>
      <span>
        <b>
          "{if figures.buses == 1 { "bus" } else { "buses" }} for {district.plan.runs.size.with_noun("run", "runs")}"
        </b>
        <small class="muted">"{figures.buses_at_eight} if every school starts at eight"</small>
      </span>
    </p>
    <div class="pips" aria-hidden="true" style.--rows="{pip_rows(owned)}">
      for bus in 0..owned {
        <Icon name={icons.bus_front} class.yellow={bus < figures.buses}/>
      }
    </div>
  </section>
}

// The little buses shrink to fit a box that's seven times as wide as it's high, so that the sliders
// below them stay put.
fn pip_rows(count: Size) -> Size {
  var rows = 2
  while 7 * rows * rows < count { rows += 1 }
  rows
}

view Children() {
  figures = district.figures

  <section aria-label="Children">
    <dl class="figures">
      <div><dt>"First alarm"</dt><dd>{figures.earliest_waking.map(clock_text) else "–"}</dd></div>
      <div><dt>"Half are up by"</dt><dd>{figures.middle_waking.map(clock_text) else "–"}</dd></div>
      <div>
        <dt>"Longest ride"</dt>
        <dd>{figures.longest_ride.map(ride => "{ride.ceil_div(minute)} min") else "–"}</dd>
      </div>
    </dl>
    <Legend/>
    <p class="seats muted">
      "{figures.seated.with_noun("child has", "children have")} a seat."
      if figures.stranded > 0 {
        <span class="danger">
          " {figures.stranded.with_noun("has", "have")} no road to school."
        </span>
      }
    </p>
    <p class="too-far">
      if figures.too_far > 0 {
        <span>"{figures.too_far.with_noun("lives", "live")} too far away for the ride limit."</span>
      }
    </p>
    <EarlyCount/>
  </section>
}

view Bells() {
  <section class="bells" aria-label="Bells">
    <ShiftButtons/>
    for number, school in district.plan.town.schools key school.name {
      <BellSlider number={number} school={school}/>
    }
    if district.plan.town.schools.is_empty() {
      <p class="muted">"There are no schools. Place one on the map."</p>
    }
    <div class="row">
      <button on.click={district.start_all_at_eight()}>"All at eight"</button>
      <button
        class="primary"
        on.click={if advisor.is_searching { advisor.stop() } else { advisor.search() }}
      >
        if advisor.is_searching { "Stop looking" } else { "Find better bells" }
      </button>
    </div>
  </section>
}

view BellSlider(number: Size, school: School) {
  <div class="slider school level-{school.level.name}">
    <span>{school.name} " " <EarlyMark school={number}/> <small>{school.level.label}</small></span>
    <WindowBand window={school.window}/>
    <Slider
      aria-label="{school.name}'s bell"
      aria-valuetext={clock_text(school.bell)}
      min={earliest_bell}
      max={latest_bell}
      step={bell_step}
      stop={school.bell}
      on.slide={district.try_bell(number, value)}
    />
    <b>{clock_text(school.bell)}</b>
    <WindowControls number={number} school={school}/>
  </div>
}

view RideLimit() {
  limit = Int(district.plan.town.ride_limit)

  <div class="slider ride-limit">
    <span>"Ride limit"</span>
    <Slider
      aria-label="Ride limit"
      min="10"
      max="45"
      step="5"
      stop={limit}
      on.slide={district.try_ride_limit(RideMinutes.of(value) else return)}
    />
    <b>"{limit} min"</b>
  </div>
}
