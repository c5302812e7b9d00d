// The diary, which is saved in the browser.
import json
import storage
import ../rules/booking { Booking }
import ../rules/diary { Diary }
import ../rules/sample
import ../rules/schedule
import ../rules/wording
import ./calendar
import ./history
import ./unsaved

const storage_key = "diary"

// Undo brings back a whole diary, so after another tab's change it would erase that tab's work.
live store = storage.slot(
  storage_key,
  sample.busy_day(calendar.working_day),
  from_text: Diary.from_saved,
  on.outside_change: history.clear(),
)

pub live diary = @store.value
pub live building = @diary.building
pub live day = @diary.on(calendar.date)
pub live entries = schedule.entries(@building, @day)
pub live is_sample = @store.found is none
pub live is_unreadable = @store.is_unreadable

// A change that the browser had no room for lasts only as long as the page.
task keep_failed_save {
  run while @store.has_failed

  await unsaved.hold_page()
}

// Ids are random, so that two tabs don't give out the same one.
pub fn new_id() -> Int { Random.below(1 << 50) }

pub fn title_of(booking: Booking) -> Text { wording.title_in(@day, booking) }

// Changes the newest saved diary, as one step to undo, and gives that diary as it was.
pub fn change<E>(make_change: pure fn(edit Diary) fails E) -> Diary fails E {
  before = @store.change(it => {
    unchanged = copy it
    make_change(edit it)
    unchanged
  })

  if before != @diary { history.record(before) }
  before
}

// The diary, with any change from another tab that this one hadn't yet heard of.
pub fn newest() -> Diary {
  @store.read_again()
  copy @diary
}

// Saves a version from the history, which isn't a new step in it.
pub fn set(take version: Diary) { @store.set(version) }

// A diary that can't be read is given as it was saved, so that someone can mend it.
pub fn backup_text() -> Text {
  if @is_unreadable and Storage.get(:local, storage_key) is some(text) { return text }
  json.encode(@diary)
}
