import ./founding
import ./town { AlarmLimit, BellWindow }

const sample_town = founding.found(2)

test "sliding the runs needs the same buses as planning afresh" (bells: [Bell; 6]) {
  var changed = sample_town
  for number, bell in bells { changed.schools[number].bell = bell }
  expect buses_needed(Plan(sample_town), bells) == Plan(changed).duties.size
}

test "limits change no run and no duty" (ends: [Bell; 6], alarm_limit: AlarmLimit?) {
  var limited = Town { ..sample_town, alarm_limit }
  for number, end in ends {
    bell = limited.schools[number].bell
    limited.schools[number].window = BellWindow { earliest: min(bell, end), latest: max(bell, end) }
  }

  (before, after) = (Plan(sample_town), Plan(limited))
  expect after.runs == before.runs and after.duties == before.duties
  expect buses_at_eight(after) == buses_at_eight(before)
}
