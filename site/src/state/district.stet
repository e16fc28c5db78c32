// The town that's being planned, its plan, and the towns that Undo and Redo lead to. The browser
// keeps the town and its steps from one visit to the next, and its tabs share them.
import json { Json }
import storage
import ../rules/founding
import ../rules/history { History }
import ../rules/plan { Plan }
import ../rules/shifting { Shift }
import ../rules/summary { Summary }
import ../rules/town { AlarmLimit, BellWindow, RideMinutes, Town }
import ./tools

pub const first_seed = 1

// `seed` is that of the last new town, and the rest is a History.
data Saved { town: Town, seed: Int, earlier: List<Town> = [], later: List<Town> = [] }
Saved is Json

fn Saved.history(self) -> History { History { earlier: @earlier, town: @town, later: @later } }

live saved = storage.slot(
  "district",
  Saved { town: founding.found(first_seed), seed: first_seed },
  on.outside_change: take_up_saved(),
)

pub var plan = Plan(@saved.value.town)

// This goes up with each new plan, which is quicker to notice than comparing plans.
pub var revision = 0

var history = @saved.value.history()
var seed = @saved.value.seed

// The town as it was before the drag that's under way, if there is one.
pub live settled = @history.town

pub live figures = Summary.of(@plan)
pub live can_undo = not @history.earlier.is_empty()
pub live can_redo = not @history.later.is_empty()

// Plans for this town at once. However many are tried out, `settle` makes them one step to undo.
pub fn try_out(take town: Town) {
  if town == @plan.town { return }
  @plan = Plan(town)
  @revision += 1
}

pub fn settle() {
  if @settled == @plan.town { return catch_up() }
  town = @plan.town
  catch_up()
  @history.record(town)
  keep()
}

// Drops whatever has been tried out since the last step, and leaves Undo and Redo as they are.
pub fn take_back() { try_out(@settled) }

pub fn change_to(take town: Town) {
  try_out(town)
  settle()
}

// Makes this change a part of the last step, so that one Undo takes back both.
pub fn amend_to(take town: Town) {
  if town == @settled { return }
  @history.town = town
  keep()
}

pub fn undo_change() {
  settle()
  if not @can_undo { return }
  @history.undo()
  keep()
}

pub fn redo_change() {
  settle()
  if not @can_redo { return }
  @history.redo()
  keep()
}

// Every change that's final comes through here. If the browser is short of room, steps are left out
// until the rest fits.
fn keep() {
  try_out(@settled)
  var kept = @history.to_keep()
  save(kept)
  while @saved.has_failed and kept.forget_a_step() { save(kept) }
}

fn save(kept: History) {
  @saved.set(Saved { town: kept.town, seed: @seed, earlier: kept.earlier, later: kept.later })
}

// Takes up any change of another tab's that this one hasn't heard of, so as not to save over it.
pub fn catch_up() { @saved.read_again() }

// Another tab has changed the town.
fn take_up_saved() {
  (@history, @seed) = (@saved.value.history(), @saved.value.seed)
  tools.cancel()
  try_out(@settled)
}

// The bell stops at the ends of its window.
pub fn try_bell(school: Size, time: Int) {
  var town = @plan.town
  town.schools[school].bell = town.schools[school].window.nearest(time)
  try_out(town)
}

pub fn set_window(school: Size, window: BellWindow) {
  var town = @plan.town
  town.schools[school] = town.schools[school].with_window(window)
  change_to(town)
}

pub fn toggle_hold(school: Size) {
  var town = @plan.town
  town.schools[school] = town.schools[school].with_hold_toggled()
  change_to(town)
}

pub fn try_ride_limit(ride_limit: RideMinutes) { try_out(Town { ..@plan.town, ride_limit }) }

pub fn try_alarm_limit(alarm_limit: AlarmLimit?) { try_out(Town { ..@plan.town, alarm_limit }) }

pub fn start_all_at_eight() {
  var town = @plan.town
  town.start_all_at_eight()
  change_to(town)
}

// It starts from the latest town, in case another tab has changed that.
pub fn shift_bells(shift: Shift) {
  settle()
  change_to(shifting.shifted(@settled, shift))
}

pub fn found_another() {
  catch_up()
  @seed += 1
  change_to(founding.found(@seed))
}
