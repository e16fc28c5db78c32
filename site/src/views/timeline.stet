// The morning's clock, under the map.
import icons { Icon }
import ../rules/hours { day_ends }
import ../rules/town { clock_text, minute }
import ../state/morning
import ./chart { Chart }

pub view Timeline() {
  <section class="timeline" aria-label="The morning">
    <Transport/>
    <div class="chart">
      <input
        type="range"
        aria-label="Time of day"
        aria-valuetext={clock_text(morning.whole_minute)}
        min={morning.day_begins}
        max={day_ends}
        step={minute}
        value={morning.whole_minute}
        on.input={morning.go_to(value)}
      />
      <Chart/>
    </div>
  </section>
}

view Transport() {
  <div class="transport">
    <p class="time" role="timer">{clock_text(morning.whole_minute)}</p>
    <div class="row">
      <button
        class="icon"
        aria-label={if morning.is_playing { "Pause" } else { "Play" }}
        on.click={morning.toggle_playing()}
      >
        <Icon name={if morning.is_playing { icons.pause } else { icons.play }}/>
      </button>
      <button
        class="icon"
        aria-label="Fast forward"
        aria-pressed={morning.is_fast}
        on.click={morning.toggle_fast()}
      >
        <Icon name={icons.fast_forward}/>
      </button>
    </div>
  </div>
}
