// The diary, which is saved in the browser.
import json
import storage
import time { Date }
import extra/undo
import ../rules/booking { Booking }
import ../rules/diary { Diary }
import ../rules/sample
import ../rules/schedule
import ../rules/wording
import ./calendar
import ./unsaved

const storage_key = "diary"

var history = undo.History<Diary>.new(max_steps: 50)

// Undo brings back a whole diary, so after another tab's change it would erase that tab's work.
live store = storage.slot(
  storage_key,
  sample.busy_day(calendar.working_day),
  from_text: Diary.from_saved,
  on.outside_change: @history.clear(),
)

pub live diary = @store.value
pub live building = @diary.building
pub live day = @diary.on(calendar.date)
pub live entries = schedule.entries(@building, @day)
pub live is_sample = @store.found is none
pub live is_unreadable = @store.is_unreadable
pub live can_undo = @history.can_undo()
pub live can_redo = @history.can_redo()

// A change that the browser had no room for lasts only as long as the page.
task keep_failed_save {
  run while @store.has_failed

  await unsaved.hold_page()
}

// Ids are random, so that two tabs don't give out the same one.
pub fn new_id() -> Int { Random.below(1 << 50) }

pub fn title_of(booking: Booking) -> Text { wording.title_in(@day, booking) }

// Changes the newest saved diary, as one step to undo, and gives that diary as it was.
pub fn change<E>(make_change: pure fn(edit Diary) fails E) -> Diary fails E {
  before = @store.change(it => {
    unchanged = copy it
    make_change(edit it)
    unchanged
  })

  if before != @diary { @history.record(before) }
  before
}

pub type Direction = back | forward

fn step(direction: Direction, edit version: Diary) -> ignorable Bool {
  match direction {
    :back => @history.undo(edit version)
    :forward => @history.redo(edit version)
  }
}

// Undo and Redo turn to the day that changes, so that nothing is undone out of sight.
fn day_to_turn_to(version: Diary) -> Date? {
  changed = version.days_unlike(@diary)
  if changed.has(calendar.date) { none } else { changed.first() }
}

// The history can only be seen by taking a step, so this takes it back again.
pub fn would_turn_day(direction: Direction) -> Bool {
  @store.read_again()
  var version = copy @diary
  if not step(direction, edit version) { return false }
  turns = day_to_turn_to(version) is not none
  step(if direction == :back { :forward } else { :back }, edit version)
  turns
}

pub fn retrace(direction: Direction) {
  @store.read_again()
  var version = copy @diary
  if not step(direction, edit version) { return }
  if day_to_turn_to(version) is some(date) { calendar.show(date) }
  @store.set(version)
}

// A diary that can't be read is given as it was saved, so that someone can mend it.
pub fn backup_text() -> Text {
  if @is_unreadable and Storage.get(:local, storage_key) is some(text) { return text }
  json.encode(@diary)
}
