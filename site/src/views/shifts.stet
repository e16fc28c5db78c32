// Earlier and Later, which move the whole morning.
import widgets/toasts
import ../rules/shifting { Shift }
import ../state/district
import ../state/tools

pub view ShiftButtons() {
  fn press(shift: Shift) {
    district.shift_bells(shift) catch stuck {
      toasts.show("{district.plan.town.schools[stuck.school].name} can't start any {shift.name}.")
    }
  }

  <div class="shifts" role="group" aria-label="Move every bell five minutes">
    <span>"Every bell"</span>
    for shift in Shift.all {
      <button disabled={tools.is_gripping} on.click={press(shift)}>{shift.label}</button>
    }
  </div>
}
