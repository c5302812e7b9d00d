// The earlier last date that the open form would give its series, and the meetings that would go.
import time { Date }
import ../rules/diary { Meeting }
import ../rules/ending { Ending, first_before, lost_after }
import ./calendar
import ./editing
import ./repeating
import ./saved

pub live last: Date? = match (repeating.pattern, repeating.saved_pattern) {
  (some(typed), some(kept)) if typed.last < kept.last => typed.last
  else => none
}

pub live is_active = @last is not none

// It's none if that date would leave no meeting.
pub live ending: Ending? = if @last is some(it) { ending_on(it) } else { none }

// A meeting that would go, though it starts before the open one.
pub live earlier: Meeting? = match (@ending, editing.original) {
  (some(it), some((date, booking))) => first_before(it.meetings, Meeting { date, booking })
  else => none
}

// What another tab or an Undo has done to the booking since it was opened isn't a change of hers.
pub live has_other_changes = editing.draft?.people is none
  or not [editing.original, editing.opened_from].has(
    editing.proposed.map(it => (calendar.date, it))
  )

pub live can_save = @ending is not none and @earlier is none and not @has_other_changes

pub live going: List<Meeting> = if @can_save and @ending is some(it) { it.meetings } else { [] }

fn ending_on(last: Date) -> Ending? {
  (id, opened) = (try repeating.saved_series, try editing.draft?.id)
  Ending { cut: :after_date(id, last, opened), meetings: try lost_after(saved.diary, id, last) }
}
