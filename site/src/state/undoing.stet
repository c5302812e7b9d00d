// Undo and Redo. They turn to the day that changes, so that nothing is undone out of sight.
import time { Date }
import ../rules/diary { Diary }
import ./calendar
import ./editing
import ./form
import ./history { Direction }
import ./saved
import ./unsaved

// They never take a form to another day, since the person didn't choose that day.
pub action retrace(direction: Direction) {
  skip if running

  editing.close_if_unchanged()
  if form.draft is not none and would_turn_day(direction) {
    if form.has_changes and not await unsaved.may_discard() { return }
    form.close()
  }

  var version = saved.newest()
  if not history.step(direction, edit version) { return }
  if day_to_turn_to(version) is some(date) { calendar.show(date) }
  saved.set(version)
}

fn day_to_turn_to(version: Diary) -> Date? {
  changed = version.days_unlike(saved.diary)
  if changed.has(calendar.date) { none } else { changed.first() }
}

// The history can only be seen by taking a step, so this takes it back again.
fn would_turn_day(direction: Direction) -> Bool {
  var version = saved.newest()
  if not history.step(direction, edit version) { return false }
  turns = day_to_turn_to(version) is not none
  history.step(if direction == :back { :forward } else { :back }, edit version)
  turns
}
