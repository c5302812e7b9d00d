// The building and all of its bookings. Only this file can change a Diary, and it refuses any
// change that would leave a day unsound.
import json { Json }
import time { Date }
import ./booking { Booking }
import ./building { Building }
import ./day { Fault, find_fault, including, is_sound, without }

pub type Diary { pub readonly building: Building, days: Map<Date, List<Booking>> }
  claim every _, bookings in @days { is_sound(@building, bookings) }

pub Diary is Json

// `bookings` is the day as the change would have left it.
pub data Refusal { date: Date, bookings: List<Booking>, fault: Fault }

pub fn Diary.new(take building: Building) -> Diary { Diary { building, days: Map() } }

pub fn Diary.on(self, date: Date) -> [Booking] {
  claim is_sound(@building, result)

  @days.get(date) else []
}

// Replaces all of one day's bookings.
pub fn Diary.set_day(edit self, date: Date, bookings: [Booking]) {
  claim succeeds == is_sound(old @building, bookings)
  claim if fails { identical(self, old self) } else { @on(date) == bookings }
  claim every other: Date { other == date or @on(other) == (old self).on(other) }

  if find_fault(@building, bookings) is some(fault) { fail Refusal { date, bookings, fault } }
  @days[date] = bookings
}

// Adds a booking, or changes the one on that day that has its id.
pub fn Diary.book(edit self, date: Date, booking: Booking) {
  claim if fails { identical(self, old self) } else { @on(date).has(booking) }
  claim every other in (old self).on(date) { other.id == booking.id or @on(date).has(other) }

  @set_day(date, including(@on(date), booking))
}

// Even this can be refused, since the next booking may then have more furniture to change.
pub fn Diary.remove(edit self, date: Date, id: Int) {
  claim if fails { identical(self, old self) }
  claim if succeeds {
    @on(date) == (old self).on(date).filter(other => other.id != id)
  }

  @set_day(date, without(@on(date), id))
}

// Books it as `book` does, and takes it off any other day that it was on.
pub fn Diary.move_to(edit self, date: Date, booking: Booking) {
  claim if fails { identical(self, old self) } else { @on(date).has(booking) }

  var changed = self
  for other_date, bookings in @days {
    if other_date != date and bookings.any(other => other.id == booking.id) {
      changed.remove(other_date, booking.id)
    }
  }

  changed.book(date, booking)
  self = changed
}

// Why `move_to` would fail, or none if it wouldn't.
pub fn Diary.refusal_of(self, date: Date, booking: Booking) -> Refusal? {
  var trial = copy self
  trial.move_to(date, booking) catch refusal { return refusal }
  none
}

pub fn Diary.find(self, id: Int) -> (Date, Booking)? {
  for date, bookings in @days {
    if bookings.first_where(booking => booking.id == id) is some(found) { return (date, found) }
  }

  none
}

// The rooms can only change in ways that every booking still fits.
pub fn Diary.rebuild(edit self, take building: Building) {
  claim if fails { identical(self, old self) } else { identical(@days, old @days) }

  for date, bookings in @days {
    if find_fault(building, bookings) is some(fault) { fail Refusal { date, bookings, fault } }
  }

  @building = building
}

pub fn Diary.has_bookings_before(self, date: Date) -> Bool {
  @days.any((other, bookings) => other < date and not bookings.is_empty())
}

pub fn Diary.clear_before(edit self, first_kept: Date) {
  @days.retain((date, _) => date >= first_kept)
}

// Reading a Diary checks its rules. A file that was changed by hand might also repeat an id.
pub fn Diary.from_backup(text: Str) -> Diary? {
  found = try json.try_decode<Diary>(text)
  hall_ids = found.building.halls.map(hall => hall.id)
  booking_ids = found.days.values().flat_map(bookings => bookings.map(booking => booking.id))
  if [hall_ids, booking_ids].all(ids => Set.of(ids).size == ids.size) { found } else { none }
}

pub fn Diary.days_unlike(self, other: Diary) -> List<Date> {
  (@days.keys() + other.days.keys()).filter(date => @on(date) != other.on(date))
}
