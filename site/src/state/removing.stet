// Removing a booking, and what's asked first if its room may have been set out, or if the next one
// relies on it.
import ../rules/booking { Booking }
import ../rules/diary { Refusal }
import ../rules/setup
import ./calendar
import ./form
import ./saved

// `next` is the booking that would be rushed without `leaving`.
pub data Rush { leaving: Booking, next: Booking, refusal: Refusal }

var under_way: Int? = none
var held_up: Int? = none

// The booking whose room may have been set out.
pub live in_doubt: Booking? = saved.day.first_where(it => it.id == @under_way)

pub live rush = if @held_up is some(id) { rush_for(id) } else { none }

fn rush_for(id: Int) -> Rush? {
  leaving = try saved.day.first_where(it => it.id == id)
  refusal = try saved.diary.refusal_to_remove(calendar.date, id, calendar.now)
  Rush { leaving, next: refusal.fault.rushed_by_removal(), refusal }
}

// Another tab can settle a question, and then it mustn't come back later by itself.
task forget_settled_question {
  run while (@held_up is not none and @rush is none)
    or (@under_way is not none and @in_doubt is none)

  stop_asking()
}

pub fn remove(booking: Booking) {
  if calendar.minute_now is some(now) and setup.has_begun(saved.building, saved.day, booking, now) {
    @under_way = booking.id
  } else {
    remove_with_setup(booking)
  }
}

pub fn remove_with_setup(booking: Booking) {
  stop_asking()
  if rush_for(booking.id) is not none { @held_up = booking.id } else { finish(booking, none) }
}

// `remedy` is booked in the same change, which is therefore one step to undo.
pub fn finish(leaving: Booking, remedy: Booking?) {
  stop_asking()
  if saved.remove(leaving, remedy) { form.close() }
}

pub fn keep_setup(leaving: Booking, needed_by: Int?) {
  stop_asking()
  if saved.keep_setup(leaving, needed_by) { form.close() }
}

pub fn stop_asking() {
  @under_way = none
  @held_up = none
}
