// The brief's rules, stated part by part and minute by minute, without the helpers that enforce
// them.
import time { Date }
import ./booking { Booking }
import ./building { Building }
import ./diary { Diary }
import ./setup { reset_minutes }

spec fn holds(
  building: Building,
  day: [Booking],
  booking: Booking,
  hall: Int,
  part: Int,
  minute: Int,
) -> Bool {
  slot = booking.slot
  is_there = slot.room.hall == hall and slot.room.first <= part <= slot.room.last
  is_there and slot.start - reset_minutes(building, day, booking) <= minute < slot.end
}

pub proof fn no_part_is_held_twice(diary: Diary, date: Date, hall: Int, part: Int, minute: Int) {
  spec day = diary.on(date)
  claim every i in 0..day.size {
    every j in 0..i {
      not holds(diary.building, day, day[i], hall, part, minute)
        or not holds(diary.building, day, day[j], hall, part, minute)
    }
  }
}

pub proof fn everyone_has_a_seat(diary: Diary, date: Date) {
  claim every booking in diary.on(date) {
    booking.people
      <= diary.building.parts(booking.slot.room).sum(part => part.seats_in(booking.layout))
  }
}
