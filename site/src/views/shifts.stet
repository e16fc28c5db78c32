// Earlier and Later, which move the whole morning.
import widgets/toasts
import ../rules/shifting { Shift }
import ../state/district
import ../state/tools

// On a phone, a message at the foot of the window could cover the buttons that it's about.
pub live needs_messages_on_top = keep_the_foot_clear.running

// This lasts a little longer than a message does.
action keep_the_foot_clear() {
  restart if running

  await sleep(6s)
}

fn shift_or_explain(shift: Shift, event: PointerEvent) {
  district.shift_bells(shift) catch stuck {
    is_low = event.client_y > F64(Window.size().1) / 2.0
    if is_low { keep_the_foot_clear() } else { keep_the_foot_clear.stop() }
    toasts.show("{district.plan.town.schools[stuck.school].name} can't start any {shift.name}.")
  }
}

pub view ShiftButtons() {
  <div class="shifts" role="group" aria-label="Move every bell five minutes">
    <span>"Every bell"</span>
    for shift in Shift.all {
      <button disabled={tools.is_gripping} on.click={shift_or_explain(shift, event)}>
        {shift.label}
      </button>
    }
  </div>
}
