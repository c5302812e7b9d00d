// Each change that the page can make to the diary. A form tries the same value that it later sends,
// so its warnings and the message's come from one place.
import time { Date }
import ./booking { Booking }
import ./building { Hall }
import ./diary { Diary }
import ./now { Now }
import ./series { ListedDate, Request }
import ./series_removal { SeriesRemoval }
import ./wording

// A removal's `remedy` is the next booking, moved in the same change, so it's one step to undo.
pub type Change =
  | book(date: Date, booking: Booking)
  | book_series(request: Request, listed: List<ListedDate>)
  | remove(date: Date, leaving: Booking, remedy: Booking?)
  | keep_setup(date: Date, leaving: Booking, needed_by: Int?)
  | remove_meetings(SeriesRemoval)
  | put_hall(Hall)
  | remove_hall(id: Int)
  | clear_day(Date)
  | clear_before(Date)
  | restore(backup: Diary)

pub fn Change.apply(self, edit diary: Diary, now: Now) {
  claim if fails { identical(diary, old diary) }

  match self {
    :book(date, booking) => diary.move_to(date, booking, now)
    :book_series(request, listed) => series.save(edit diary, request, listed, now)
    :remove(date, leaving, none) => diary.remove(date, leaving.id, now)
    :remove(date, leaving, some(remedy)) => diary.replace(date, leaving.id, remedy, now)
    :keep_setup(date, leaving, needed_by) => diary.keep_setup(date, leaving.id, needed_by, now)
    :remove_meetings(asked) => asked.carry_out(edit diary, now)
    :put_hall(hall) => diary.rebuild(diary.building.including(hall))
    :remove_hall(id) => diary.rebuild(diary.building.without(id))
    :clear_day(date) => diary.set_day(date, [])
    :clear_before(date) => diary.clear_before(date)
    :restore(backup) => diary = copy backup
  }
}

// The id of the booking that's saved or removed, or of the first, if there are several.
pub fn Change.subject(self) -> Int? {
  match self {
    :book(_, it) | :remove(_, it, _) | :keep_setup(_, it, _) => it.id
    :book_series(request, _) => request.booking.id
    :remove_meetings(asked) => asked.meetings.first()?.booking.id
    :put_hall(_) | :remove_hall(_) | :clear_day(_) | :clear_before(_) | :restore(_) => none
  }
}

// What the message warns of, once the change has turned `before` into `after`.
pub fn Change.warnings(self, before: Diary, after: Diary, now: Now) -> List<Text> {
  match self {
    // These replace whole days, as Undo does, so what was there says nothing of what has been done.
    :clear_day(_) | :clear_before(_) | :restore(_) => []
    // Only a hall with no bookings can go.
    :remove_hall(_) => []
    else => wording.describe_warnings(before, after, now)
  }
}

// The same warnings, beforehand. A form has other words for a change that would be refused.
pub fn Change.foresee(self, diary: Diary, now: Now) -> List<Text> {
  // A series' removal is refused unless it finds its meetings on all of their days.
  if self is :remove_meetings(_) { return @try_on(diary, now) }

  // This runs at each key, and no day but today can be warned of. So a move to another day is tried
  // as if that were empty, and if it only fits by another booking's setup, the form says nothing.
  @try_on(diary.only(now.date), now)
}

fn Change.try_on(self, diary: Diary, now: Now) -> List<Text> {
  var trial = copy diary
  @apply(edit trial, now) catch _ { return [] }
  @warnings(diary, trial, now)
}

// A series' form warns even while some dates aren't settled, when `book_series` would be refused.
// So this tries just today's part of what that will grant.
pub fn foresee_series(diary: Diary, request: Request, now: Now) -> List<Text> {
  for_today = series.wishes(diary, request).filter(it => it.touches(now.date))
  today = diary.only(now.date)
  var trial = copy today
  series.grant(edit trial, for_today, now) catch _ { return [] }
  wording.describe_warnings(today, trial, now)
}
