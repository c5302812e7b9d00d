// The day as it would be if the booking that's being worked on were saved.
import ../rules/day { including }
import ../rules/schedule
import ./calendar
import ./dragging
import ./editing
import ./saved

pub live trial = if dragging.carried is none { editing.proposed } else { dragging.carried }

pub live is_refused =
  @trial is some(it) and saved.diary.refusal_of(calendar.date, it, calendar.now) is not none

live bookings = if @trial is some(it) { including(saved.day, it) } else { saved.day }

pub live entries = schedule.entries(saved.building, @bookings)
