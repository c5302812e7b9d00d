// The day as it would be if the booking that's being worked on were saved.
import ../rules/day { including }
import ../rules/schedule { Entry }
import ./calendar
import ./dragging
import ./repeating
import ./saved

pub live trial = if dragging.carried is none { repeating.own_meeting } else { dragging.carried }

live is_refused =
  @trial is some(it) and saved.diary.refusal_of(calendar.date, it, calendar.now) is not none

live bookings = if @trial is some(it) and not @is_refused {
  including(saved.day, it)
} else {
  saved.day
}

pub live entries = schedule.entries(saved.building, @bookings)

// A trial that won't fit is no part of the day, and is only drawn over it.
pub live refused: Entry? = if @trial is some(it) and @is_refused {
  schedule.entry_for(saved.building, including(saved.day, it), it)
} else {
  none
}
