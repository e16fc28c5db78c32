// Turns the clocks by itself, slowly enough to watch the fleet shrink.
import random
import widgets/toasts
import ../rules/advice
import ../rules/town { Town }
import ./district

const tries_per_round = 12

// The search gives up after this many rounds in which it has found nothing better.
const patience = 70

var rng = random.new(1)

pub live is_searching = search.running

pub action search() {
  skip if running

  district.settle()
  buses_before = district.plan.duties.size
  var idle_rounds = 0, has_a_step = false
  while idle_rounds < patience {
    town = try_a_round()
    has_improved = town != district.plan.town
    idle_rounds = if has_improved { 0 } else { idle_rounds + 1 }

    // All that one search finds is one step to undo.
    if has_a_step { district.amend_to(town) } else { district.change_to(town) }
    has_a_step = has_a_step or has_improved
    revision = district.revision
    await sleep(if has_improved { 220ms } else { 16ms })

    // Someone who changes the town meanwhile has taken over.
    district.catch_up()
    if district.revision != revision { return }
  }

  saved = buses_before - district.plan.duties.size
  toasts.show(
    if saved > 0 {
      "These bells need {saved.with_noun("fewer bus", "fewer buses")}."
    } else {
      "No bells that it tried need fewer buses."
    }
  )
}

pub fn stop() { search.stop() }

fn try_a_round() -> Town {
  var town = district.plan.town
  for school, bell in advice.improve(district.plan, tries_per_round, edit @rng) {
    town.schools[school].bell = bell
  }

  town
}
