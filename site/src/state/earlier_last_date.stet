// The earlier last date that the open form would give its series, and the meetings that would go.
import time { Date }
import ../rules/diary { Meeting }
import ../rules/series_removal { SeriesRemoval, first_before, lost_after }
import ./calendar
import ./form
import ./saved

live last: Date? = if form.purpose is :earlier_last_date(it) { it } else { none }

// It's none if that date would leave no meeting.
pub live removal: SeriesRemoval? = if @last is some(it) { removal_after(it) } else { none }

// A meeting that would go, though it starts before the open one.
pub live earlier: Meeting? = match (@removal, form.original) {
  (some(it), some((date, booking))) => first_before(it.meetings, Meeting { date, booking })
  else => none
}

// What another tab or an Undo has done to the booking since it was opened isn't a change of hers.
pub live has_other_changes = form.draft?.people is none
  or not [form.original, form.opened_from].has(form.booking.map(it => (calendar.date, it)))

pub live can_save = @removal is not none and @earlier is none and not @has_other_changes

pub live going: List<Meeting> = if @can_save and @removal is some(it) { it.meetings } else { [] }

fn removal_after(last: Date) -> SeriesRemoval? {
  (id, opened) = (try form.saved_series, try form.draft?.id)
  SeriesRemoval {
    cut: :after_date(id, last, opened),
    meetings: try lost_after(saved.diary, id, last),
  }
}
