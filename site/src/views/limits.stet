// The controls for a district's limits on its bells.
import icons { Icon }
import ../rules/town { Bell, BellWindow, School, bell_step, clock_text, earliest_bell, latest_bell }
import ../state/district

pub view WindowControls(number: Size, school: School) {
  window = school.window

  <div class="window" class.is-open={window == BellWindow {}}>
    <BellSelect
      aria-label="{school.name}'s earliest bell"
      bell={window.earliest}
      on.choose={district.set_window(number, window.starting_at(value))}
    />
    "to"
    <BellSelect
      aria-label="{school.name}'s latest bell"
      bell={window.latest}
      on.choose={district.set_window(number, window.ending_at(value))}
    />
  </div>
  <button
    class="hold ghost"
    aria-label="Hold {school.name}"
    aria-pressed={window.is_held()}
    data-tip={if window.is_held() { "Open the window fully" } else { "Hold at this bell" }}
    on.click={district.toggle_hold(number)}
  >
    <Icon name={if window.is_held() { icons.lock } else { icons.lock_open }}/>
  </button>
}

view BellSelect(bell: Bell, on.choose: Bell, ...select) {
  <select value={Int(bell)} on.change={on.choose(Bell.of(value) else return)} ...>
    for time in earliest_bell..=latest_bell by bell_step {
      <option value="{time}">{clock_text(time)}</option>
    }
  </select>
}

// The stretch of a bell's slider that its window leaves it.
pub view WindowBand(window: BellWindow) {
  if window != BellWindow {} {
    <i class="band" style.--from="{along(window.earliest)}" style.--to="{along(window.latest)}"></i>
  }
}

// This goes from 0.0 at the slider's left end to 1.0 at its right.
fn along(bell: Bell) -> F64 { F64(bell - earliest_bell) / F64(latest_bell - earliest_bell) }
