// The brief's rules, stated part by part and minute by minute, without the helpers that enforce
// them.
import time { Date }
import ./booking { Booking }
import ./building { Building }
import ./day { find_fault, is_sound_but_for_resets, without }
import ./diary { Diary }
import ./furniture { Layout }
import ./schedule { Entry, entries }
import ./setup { jobs, reset_minutes }

spec fn holds(
  building: Building,
  day: [Booking],
  booking: Booking,
  hall: Int,
  part: Int,
  minute: Int,
) -> Bool {
  slot = booking.slot
  is_there = slot.room.hall == hall and slot.room.first <= part <= slot.room.last
  is_there and slot.start - reset_minutes(building, day, booking) <= minute < slot.end
}

pub proof fn no_part_is_held_twice(diary: Diary, date: Date, hall: Int, part: Int, minute: Int) {
  spec day = diary.on(date)
  claim every i in 0..day.size {
    every j in 0..i {
      not holds(diary.building, day, day[i], hall, part, minute)
        or not holds(diary.building, day, day[j], hall, part, minute)
    }
  }
}

spec fn is_shown_in(entry: Entry, hall: Int, part: Int, minute: Int) -> Bool {
  slot = entry.booking.slot
  is_there = slot.room.hall == hall and slot.room.first <= part <= slot.room.last
  is_there and entry.reset_start <= minute < slot.end
}

// The same goes for the times that the board and the caretaker's list are given.
pub proof fn no_part_is_shown_twice(diary: Diary, date: Date, hall: Int, part: Int, minute: Int) {
  spec list = entries(diary.building, diary.on(date))
  claim every i in 0..list.size {
    every j in 0..i {
      not is_shown_in(list[i], hall, part, minute) or not is_shown_in(list[j], hall, part, minute)
    }
  }
}

// Starting when the list says, after 07:00, the caretaker finishes just as the booking begins.
pub proof fn the_jobs_fill_the_time_shown(diary: Diary, date: Date) {
  claim every entry in entries(diary.building, diary.on(date)) {
    entry.reset_start >= 7 * 60
      and entry.reset_start + entry.jobs.sum(job => job.minutes()) == entry.booking.slot.start
  }
}

pub proof fn everyone_has_a_seat(diary: Diary, date: Date) {
  claim every booking in diary.on(date) {
    booking.people
      <= diary.building.parts(booking.slot.room).sum(part => part.seats_in(booking.layout))
  }
}

pub proof fn every_room_suits_its_booking(diary: Diary, date: Date) {
  claim every booking in diary.on(date) {
    parts = diary.building.parts(booking.slot.room)
    parts.all(part => part.seats.get(booking.layout) is some(seats) and seats > 0)
      and booking.equipment.all(item => parts.any(part => part.equipment.has(item)))
  }
}

// Whichever booking was last in a part, among those that are left, decides how its furniture has
// to change.
pub proof fn setup_follows_the_last_booking(
  building: Building,
  day: [Booking],
  booking: Booking,
  last: Booking,
  part: Int,
) {
  spec room = booking.slot.room

  require not building.parts(room).is_empty() and room.first <= part <= room.last
  require day.has(last) and last.slot.room.covers(room.hall, part)
  require last.slot.start < booking.slot.start
  require every other in day {
    other == last
      or other == booking
      or not other.slot.room.covers(room.hall, part)
      or other.slot.start < last.slot.start
      or other.slot.start > booking.slot.start
  }

  claim every from: Layout {
    jobs(building, day, booking).has(:rearrange(part, from, booking.layout))
      == (from == last.layout and from != booking.layout)
  }
}

// If no earlier booking is left in a part, its furniture starts from the usual layout.
pub proof fn the_first_setup_starts_as_usual(
  building: Building,
  day: [Booking],
  booking: Booking,
  part: Int,
) {
  spec room = booking.slot.room

  require not building.parts(room).is_empty() and room.first <= part <= room.last
  require every other in day {
    other == booking
      or not other.slot.room.covers(room.hall, part)
      or other.slot.start > booking.slot.start
  }

  claim every from: Layout {
    jobs(building, day, booking).has(:rearrange(part, from, booking.layout))
      == (from == building.parts(room)[part - room.first].usual and from != booking.layout)
  }
}

// No job moves the furniture of a part that isn't held, or into a layout that nobody asked for.
pub proof fn furniture_moves_only_in_the_room(
  building: Building,
  day: [Booking],
  booking: Booking,
) {
  claim every job in jobs(building, day, booking) {
    if job is :rearrange(part, _, to) {
      booking.slot.room.first <= part <= booking.slot.room.last and to == booking.layout
    }
  }
}

// The page has a question for a removal that rushes the next booking, and for nothing else.
pub proof fn a_removal_can_only_rush(diary: Diary, date: Date, id: Int) {
  claim if find_fault(diary.building, without(diary.on(date), id)) is some(fault) {
    fault is :rushed(_, _)
  }

  prove is_sound_but_for_resets(diary.building, diary.on(date))
  prove is_sound_but_for_resets(diary.building, without(diary.on(date), id))
}
