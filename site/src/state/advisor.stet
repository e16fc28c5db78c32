// Turns the clocks by itself, slowly enough to watch the fleet shrink.
import random
import widgets/toasts
import ../rules/search { Search }
import ./district

const tries_per_round = 12

// The search gives up after this many rounds in which it has found nothing better.
const patience = 70

var rng = random.new(1)

pub live is_searching = search.running

pub action search() {
  skip if running

  district.settle()
  buses_before = district.plan.duties.size
  var progress = Search(district.plan), idle_rounds = 0, has_a_step = false
  while idle_rounds < patience {
    idle_rounds = if progress.try_more(tries_per_round, edit @rng) { 0 } else { idle_rounds + 1 }
    town = progress.advised().town
    has_improved = town != district.plan.town

    // All that one search finds is one step to undo.
    if has_a_step { district.amend_to(town) } else { district.change_to(town) }
    has_a_step = has_a_step or has_improved
    revision = district.revision
    await sleep(if has_improved { 220ms } else { 16ms })

    // Someone who changes the town meanwhile has taken over.
    district.catch_up()
    if district.revision != revision { return }
  }

  saved = buses_before - district.plan.duties.size
  toasts.show(
    if saved > 0 {
      "These bells need {saved.with_noun("fewer bus", "fewer buses")}."
    } else {
      "No bells that it tried need fewer buses."
    }
  )
}

pub fn stop() { search.stop() }
