// The day as it would be if the booking that's being worked on were saved.
import ../rules/day { including }
import ../rules/schedule
import ./editing
import ./saved

pub live trial = editing.proposed
pub live fits = editing.refusal is none

live bookings = if @trial is some(it) { including(saved.day, it) } else { saved.day }

pub live entries = schedule.entries(saved.building, @bookings)
