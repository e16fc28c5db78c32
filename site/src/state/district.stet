// The town that's being planned, its plan, and the earlier towns that Undo goes back to. The
// browser keeps the town from one visit to the next.
import json { Json }
import storage
import extra/undo { History }
import ../rules/founding
import ../rules/plan { Plan }
import ../rules/summary { Summary }
import ../rules/town { Bell, RideMinutes, Town, eight_o_clock }
import ./tools

pub const first_seed = 1

// `seed` is that of the last new town.
data Saved { town: Town, seed: Int }
Saved is Json

live saved = storage.slot(
  "district",
  Saved { town: founding.found(first_seed), seed: first_seed },
  on.outside_change: take_up_saved(),
)

pub var plan = Plan(@saved.value.town)

// This goes up with each new plan, which is quicker to notice than comparing plans.
pub var revision = 0

// The town as it was before the drag that's under way, if there is one.
pub var settled = @saved.value.town

var history = History<Town>.new(max_steps: 200)
var seed = @saved.value.seed

pub live figures = Summary.of(@plan)
pub live can_undo = @history.can_undo()
pub live can_redo = @history.can_redo()

// Plans for this town at once. However many are tried out, `settle` makes them one step to undo.
pub fn try_out(take town: Town) {
  if town == @plan.town { return }
  @plan = Plan(town)
  @revision += 1
}

pub fn settle() {
  if @settled == @plan.town { return }
  @history.record(@settled)
  keep(@plan.town)
}

pub fn change_to(take town: Town) {
  try_out(town)
  settle()
}

// Makes this change a part of the last step, so that one Undo takes back both.
pub fn amend_to(take town: Town) {
  if town != @settled { keep(town) }
}

pub fn undo_change() {
  settle()
  if @history.undo(edit @settled) { keep(@settled) }
}

pub fn redo_change() {
  settle()
  if @history.redo(edit @settled) { keep(@settled) }
}

// Every change that's final comes through here.
fn keep(town: Town) {
  @settled = town
  try_out(town)
  @saved.set(Saved { town, seed: @seed })
}

// Another tab has changed the town. This one's steps would undo that work, so they're forgotten.
fn take_up_saved() {
  (@settled, @seed) = (@saved.value.town, @saved.value.seed)
  @history.clear()
  tools.cancel()
  try_out(@settled)
}

pub fn try_bell(school: Size, bell: Bell) {
  var town = @plan.town
  town.schools[school].bell = bell
  try_out(town)
}

pub fn try_ride_limit(ride_limit: RideMinutes) { try_out(Town { ..@plan.town, ride_limit }) }

pub fn start_all_at_eight() {
  var town = @plan.town
  for edit school in town.schools { school.bell = eight_o_clock }
  change_to(town)
}

pub fn found_another() {
  @seed += 1
  change_to(founding.found(@seed))
}
