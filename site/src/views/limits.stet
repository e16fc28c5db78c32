// The controls for a district's limits on its bells and alarms.
import icons { Icon }
import ../rules/town {
  AlarmLimit, Bell, BellWindow, School, bell_step, clock_text, earliest_alarm_limit, earliest_bell,
  latest_alarm_limit, latest_bell,
}
import ../rules/typing
import ../state/district
import ./slider { Slider }

pub view WindowControls(number: Size, school: School) {
  window = school.window

  <div class="window" class.is-open={window == BellWindow {}}>
    <BellSelect
      aria-label="{school.name}'s earliest bell"
      bell={window.earliest}
      on.choose={district.set_window(number, window.starting_at(value))}
    />
    "to"
    <BellSelect
      aria-label="{school.name}'s latest bell"
      bell={window.latest}
      on.choose={district.set_window(number, window.ending_at(value))}
    />
  </div>
  <button
    class="hold ghost"
    aria-label="Hold {school.name}"
    aria-pressed={window.is_held()}
    data-tip={if window.is_held() { "Open the window fully" } else { "Hold at this bell" }}
    on.click={district.toggle_hold(number)}
  >
    <Icon name={if window.is_held() { icons.lock } else { icons.lock_open }}/>
  </button>
}

// The browser would choose a time at each key, and so pass through 8:00 and 8:40 on the way to
// 8:45. So the keys are gathered here, and the list only shows where they lead until one time is
// chosen.
view BellSelect(bell: Bell, on.choose: Bell, ...select) {
  var typed = ""
  live unfinished = typing.begun(@typed)

  fn choose(time: Bell?) {
    @typed = ""
    on.choose(time else return)
  }

  // A shortcut such as Undo comes after what was typed before it.
  fn press(event: KeyEvent) {
    if event.key == "Enter" or event.ctrl or event.alt or event.meta { return choose(@unfinished) }
    if not typing.is_part_of_a_time(event.key) { return }
    event.prevent_default()
    @typed += event.key
    if typing.finished(@typed) is some(time) { choose(time) }
  }

  <select
    class.is-unfinished={@unfinished is not none}
    value={Int(@unfinished else bell)}
    on.change={choose(Bell.of(value))}
    on.keydown={press(event)}
    on.blur={choose(@unfinished)}
    ...
  >
    for time in earliest_bell..=latest_bell by bell_step {
      <option value="{time}">{clock_text(time)}</option>
    }
  </select>
}

// The stretch of a bell's slider that its window leaves it.
pub view WindowBand(window: BellWindow) {
  if window != BellWindow {} {
    <i class="band" style.--from="{along(window.earliest)}" style.--to="{along(window.latest)}"></i>
  }
}

// This goes from 0.0 at the slider's left end to 1.0 at its right.
fn along(bell: Bell) -> F64 { F64(bell - earliest_bell) / F64(latest_bell - earliest_bell) }

// The slider's first stop isn't an AlarmLimit, and stands for Off.
const off = earliest_alarm_limit - bell_step

pub view AlarmSlider() {
  limit = district.plan.town.alarm_limit
  text = limit.map(time => clock_text(time)) else "Off"

  <div class="slider alarm-limit">
    <span>"Nobody up before"</span>
    <Slider
      aria-label="Nobody up before"
      aria-valuetext={text}
      min={off}
      max={latest_alarm_limit}
      step={bell_step}
      stop={limit.map(time => Int(time)) else off}
      on.slide={district.try_alarm_limit(AlarmLimit.of(value))}
    />
    <b>{text}</b>
  </div>
}

pub view EarlyCount() {
  count = district.figures.too_early.size

  <p class="too-early">
    if count > 0 and district.plan.town.alarm_limit is some(limit) {
      <Icon name={icons.alarm_clock}/>
      <span>"{count.with_noun("wakes", "wake")} before {clock_text(limit)}."</span>
    }
  </p>
}

// Marks a school that has children who wake before the alarm limit.
pub view EarlyMark(school: Size) {
  if district.figures.too_early.has(school) {
    <i class="early" role="img" aria-label="Wakes children too early">
      <Icon name={icons.alarm_clock}/>
    </i>
  }
}
