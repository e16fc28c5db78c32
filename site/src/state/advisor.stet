// Turns the clocks by itself, slowly enough to watch the fleet shrink.
import random
import widgets/toasts
import ../rules/search { Search }
import ./district

const tries_per_round = 12

var rng = random.new(1)

pub live is_searching = search.running

pub action search() {
  skip if running

  district.settle()
  buses_before = district.plan.duties.size
  var progress = Search(district.plan), has_a_step = false
  has_moved_for_alarms = progress.advised().town != district.plan.town
  loop {
    town = progress.advised().town
    has_changed = town != district.plan.town

    // All that one search finds is one step to undo.
    if has_a_step { district.amend_to(town) } else { district.change_to(town) }
    has_a_step = has_a_step or has_changed
    revision = district.revision
    await sleep(if has_changed { 220ms } else { 16ms })

    // Someone who changes the town meanwhile has taken over.
    district.catch_up()
    if district.revision != revision { return }
    if progress.is_over() { break }
    _ = progress.try_more(tries_per_round, edit @rng)
  }

  message = outcome(buses_before, district.plan.duties.size, has_moved_for_alarms)
  toasts.show(
    if progress.has_fewest() { "{message} That's the fewest within these limits." } else { message }
  )
}

fn outcome(buses_before: Size, buses: Size, has_moved_for_alarms: Bool) -> Text {
  if has_moved_for_alarms {
    "Bells moved for the alarm limit. They need {buses.with_noun("bus", "buses")}."
  } else if buses < buses_before {
    "These bells need {(buses_before - buses).with_noun("fewer bus", "fewer buses")}."
  } else {
    "No bells that it tried need fewer buses."
  }
}

pub fn stop() { search.stop() }
