// The diary, which is saved in the browser, and every change that's made to it.
import json
import storage
import time { Date }
import extra/undo
import widgets/toasts
import ../rules/booking { Booking }
import ../rules/building { Hall }
import ../rules/diary { Diary, Refusal }
import ../rules/sample
import ../rules/schedule
import ../rules/series { Line, Outdated, Request }
import ../rules/series_removal { SeriesRemoval }
import ../rules/wording
import ./calendar
import ./unsaved

const storage_key = "diary"

var history = undo.History<Diary>.new(max_steps: 50)

// Undo brings back a whole diary, so after another tab's change it would erase that tab's work.
live store = storage.slot(
  storage_key,
  sample.busy_day(calendar.working_day),
  from_text: Diary.from_saved,
  on.outside_change: @history.clear(),
)

pub live diary = @store.value
pub live building = @diary.building
pub live day = @diary.on(calendar.date)
pub live entries = schedule.entries(@building, @day)
pub live is_sample = @store.found is none
pub live is_unreadable = @store.is_unreadable
pub live can_undo = @history.can_undo()
pub live can_redo = @history.can_redo()

// A change that the browser had no room for lasts only as long as the page.
task keep_failed_save {
  run while @store.has_failed

  await unsaved.hold_page()
}

// Ids are random, so that two tabs don't give out the same one.
pub fn new_id() -> Int { Random.below(1 << 50) }

pub fn title_of(booking: Booking) -> Text { wording.title_in(@day, booking) }

// Gives the diary as it was.
fn change<E>(make_change: pure fn(edit Diary) fails E) -> ignorable Diary fails E {
  before = @store.change(it => {
    unchanged = copy it
    make_change(edit it)
    unchanged
  })

  if before != @diary { @history.record(before) }
  before
}

// Makes a change and tells the person how it went, including what it did to other bookings' setups.
// One that seemed to fit can still be refused, if another tab has just taken the room. `subject` is
// the id of the booking that's saved or removed, if the change is to one.
fn attempt(
  news: Str,
  subject: Int?,
  make_change: pure fn(edit Diary) fails Refusal | Outdated,
) -> Bool {
  shown = copy @entries
  before = change(make_change) catch failure {
    match failure {
      Refusal(refusal) => toasts.show(wording.explain(@building, refusal), kind: :warning)
      Outdated(_) => say_outdated()
    }

    return false
  }

  var sentences: List<Text> = [news]
  if subject is some(id) {
    sentences += wording.describe_gone_setups(before, @diary, id)
  }

  sentences += wording.describe_new_setups(shown, @entries)
  warnings: List<Text> = if subject is none {
    []
  } else {
    wording.warnings(before, @diary, calendar.now)
  }

  if warnings.is_empty() {
    toasts.show(sentences.join(" "), kind: :success)
  } else {
    warn(sentences + warnings)
  }

  true
}

fn warn(sentences: [Text]) {
  toasts.show(sentences.join(" "), kind: :warning, duration: 12s)
}

pub fn say_outdated() {
  warn(["Nothing was changed, since those dates are no longer as they were listed. Look again."])
}

// What a form says before it makes this change. It has other words for one that would be refused.
pub fn warnings_of(make_change: pure fn(edit Diary) fails Refusal) -> List<Text> {
  // This runs at each key, and no other day can be warned of.
  today = @diary.only(calendar.today)
  var trial = copy today
  make_change(edit trial) catch _ { return [] }
  wording.warnings(today, trial, calendar.now)
}

pub fn book(booking: Booking) -> Bool {
  (date, now) = (calendar.date, calendar.now)
  news = wording.describe_booking(@building, @day, booking)
  attempt(news, booking.id, it => it.move_to(date, booking, now))
}

pub fn book_series(request: Request, listed: [Line]) -> Bool {
  now = calendar.now
  count = listed.count(it => it.outcome is :fits(_)).with_noun("meeting", "meetings")
  news = "Saved {count} of “{request.booking.title}”."
  attempt(news, request.booking.id, it => series.save(edit it, request, listed, now))
}

pub fn remove(booking: Booking, remedy: Booking?) -> Bool {
  (date, now) = (calendar.date, calendar.now)
  attempt("Removed “{title_of(booking)}”.", booking.id, it => match remedy {
    none => it.remove(date, booking.id, now)
    some(other) => it.replace(date, booking.id, other, now)
  })
}

pub fn keep_setup(booking: Booking, needed_by: Int?) -> Bool {
  (date, now) = (calendar.date, calendar.now)
  news = "Removed “{booking.title}”, and kept its setup."
  attempt(news, booking.id, it => it.keep_setup(date, booking.id, needed_by, now))
}

pub fn end_series(asked: SeriesRemoval) -> Bool {
  now = calendar.now
  setups = asked.agreed.size + asked.set_out.count((_, is_set_out) => is_set_out)
  kept = if setups == 0 { "" } else { ", and kept {setups.with_noun("setup", "setups")}" }
  first: read Booking? = asked.meetings.first()?.booking
  count = asked.meetings.size.with_noun("meeting", "meetings")
  var news = match first {
    some(it) => "Removed {count} of “{it.title}”{kept}."
    none => "No meetings were removed."
  }

  if asked.cut is :after_date(_, last, _) {
    news += " The series now ends on {calendar.day_name(last)}."
  }

  attempt(news, first?.id, it => asked.carry_out(edit it, now))
}

pub type Direction = back | forward

fn step(direction: Direction, edit version: Diary) -> ignorable Bool {
  match direction {
    :back => @history.undo(edit version)
    :forward => @history.redo(edit version)
  }
}

// Undo and Redo turn to the day that changes, so that nothing is undone out of sight.
fn day_to_turn_to(version: Diary) -> Date? {
  changed = version.days_unlike(@diary)
  if changed.has(calendar.date) { none } else { changed.first() }
}

// The history can only be seen by taking a step, so this takes it back again.
pub fn would_turn_day(direction: Direction) -> Bool {
  @store.read_again()
  var version = copy @diary
  if not step(direction, edit version) { return false }
  turns = day_to_turn_to(version) is not none
  step(if direction == :back { :forward } else { :back }, edit version)
  turns
}

pub fn retrace(direction: Direction) {
  @store.read_again()
  var version = copy @diary
  if not step(direction, edit version) { return }
  if day_to_turn_to(version) is some(date) { calendar.show(date) }
  @store.set(version)
}

pub fn put_hall(hall: Hall) {
  before = change(it => it.rebuild(it.building.including(hall)))
  warnings = wording.warnings(before, @diary, calendar.now)
  if not warnings.is_empty() { warn(warnings) }
}

pub fn remove_hall(id: Int) { change(it => it.rebuild(it.building.without(id))) }

pub fn clear_day() {
  date = calendar.date
  _ = attempt("Cleared the day. Undo brings it back.", none, it => it.set_day(date, []))
}

pub fn clear_past() {
  today = calendar.today
  news = "Cleared the days before today. Undo brings them back."
  _ = attempt(news, none, it => it.clear_before(today))
}

// A diary that can't be read is given as it was saved, so that someone can mend it.
pub fn backup_text() -> Text {
  if @is_unreadable and Storage.get(:local, storage_key) is some(text) { return text }
  json.encode(@diary)
}

pub fn restore(backup: Diary) {
  news = "Restored the backup. Undo brings back what it replaced."
  _ = attempt(news, none, it => it = copy backup)
}
