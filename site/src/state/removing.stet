// Removing a booking, and what's done when the next one relies on it.
import ../rules/booking { Booking }
import ../rules/day { find_fault, including, without }
import ../rules/diary { Refusal }
import ./calendar
import ./editing
import ./saved

// `next` is the booking that would be rushed without `leaving`.
pub data Snag { leaving: Booking, next: Booking, refusal: Refusal }

var held_up: Int? = none

pub live snag = if @held_up is some(id) { snag_for(id) } else { none }

fn snag_for(id: Int) -> Snag? {
  leaving = try saved.day.first_where(it => it.id == id)
  bookings = without(saved.day, id)
  fault = try find_fault(saved.building, bookings)
  :rushed(next, _) = fault else panic("a removal can only change resetting times")
  Snag { leaving, next, refusal: Refusal { date: calendar.date, bookings, fault } }
}

// Another tab can clear the snag, and then the question mustn't come back later by itself.
task forget_cleared_snag {
  run while @held_up is not none and @snag is none

  @held_up = none
}

pub fn remove(booking: Booking) {
  if snag_for(booking.id) is not none { @held_up = booking.id } else { finish(booking, none) }
}

// `remedy` is booked in the same change, which is therefore one step to undo.
pub fn finish(leaving: Booking, remedy: Booking?) {
  @held_up = none
  if saved.remove(leaving, remedy) { editing.close() }
}

pub fn give_up() { @held_up = none }
