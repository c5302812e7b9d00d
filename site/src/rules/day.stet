// What makes one day's bookings sound, and what's wrong with them if they aren't.
import ./booking { Booking, opening }
import ./building { Building }
import ./furniture { Equipment }
import ./setup { jobs_go_by_the_hall, reset_start }

// A booking is `rushed` if there's too little time to reset its room. `after` is the booking that's
// in the way, or none if the building hasn't opened yet.
pub type Fault =
  | too_small(booking: Booking)
  | lacks(booking: Booking, item: Equipment)
  | clash(one: Booking, other: Booking)
  | rushed(booking: Booking, after: Booking?)

// The booking that's at fault in a day that has only lost bookings.
pub fn Fault.rushed_by_removal(self) -> Booking {
  :rushed(next, _) = self else panic("a removal can only change resetting times")
  next
}

pub fn is_suited(building: Building, booking: Booking) -> Bool {
  room = booking.slot.room
  has_equipment = booking.equipment.all(item => building.has_equipment(room, item))
  has_equipment and building.seats(room, booking.layout) >= booking.people
}

// A booking holds its room from when the resetting starts until the booking ends.
fn are_apart(building: Building, day: [Booking], a: Booking, b: Booking) -> Bool {
  if not a.slot.room.shares_floor(b.slot.room) { return true }
  a.slot.end <= reset_start(building, day, b) or b.slot.end <= reset_start(building, day, a)
}

pub fn is_sound(building: Building, day: [Booking]) -> Bool {
  every i in 0..day.size {
    is_suited(building, day[i])
      and reset_start(building, day, day[i]) >= opening
      and every j in 0..day.size { i == j or are_apart(building, day, day[i], day[j]) }
  }
}

// Every booking suits its room and none overlap, so only the resetting can be at fault.
pub spec fn is_sound_but_for_resets(building: Building, day: [Booking]) -> Bool {
  day.all(booking => is_suited(building, booking)) and every i in 0..day.size {
    every j in 0..i { not day[i].slot.clashes_with(day[j].slot) }
  }
}

// Looks for the plainest kind of fault first, since that's the one that a person would ask about.
pub fn find_fault(building: Building, day: [Booking]) -> Fault? {
  claim (result is none) == is_sound(building, day)
  claim if result is some(fault) {
    (fault is :rushed(_, _)) == is_sound_but_for_resets(building, day)
  }

  if find_misfit(building, day) is some(fault) { return fault }
  if find_clash(day) is some(fault) { return fault }
  find_rush(building, day)
}

fn find_misfit(building: Building, day: [Booking]) -> Fault? {
  claim result is none | some(:too_small(_)) | some(:lacks(_, _))
  claim (result is none) == day.all(booking => is_suited(building, booking))

  for booking in day {
    room = booking.slot.room
    if building.seats(room, booking.layout) < booking.people { return :too_small(booking) }
    for item in booking.equipment {
      if not building.has_equipment(room, item) { return :lacks(booking, item) }
    }
  }

  none
}

fn find_clash(day: [Booking]) -> Fault? {
  claim result is none | some(:clash(_, _))
  claim (result is none) == every i in 0..day.size {
    every j in 0..day.size { i == j or not day[i].slot.clashes_with(day[j].slot) }
  }

  for i, one in day {
    for j, other in day {
      if i != j and one.slot.clashes_with(other.slot) { return :clash(one, other) }
    }
  }

  none
}

fn is_in_the_way(other: Booking, booking: Booking, reset_from: Int) -> Bool {
  other.slot.room.shares_floor(booking.slot.room)
    and reset_from < other.slot.end <= booking.slot.start
}

fn find_rush(building: Building, day: [Booking]) -> Fault? {
  claim result is none | some(:rushed(_, _))
  claim (result is none) == every booking in day {
    reset_start(building, day, booking) >= opening and every other in day {
      not is_in_the_way(other, booking, reset_start(building, day, booking))
    }
  }

  for booking in day {
    reset_from = reset_start(building, day, booking)
    in_the_way = day.filter(other => is_in_the_way(other, booking, reset_from))
    if reset_from < opening or not in_the_way.is_empty() {
      return :rushed(booking, in_the_way.max_by(other => other.slot.end))
    }
  }

  none
}

pub fn without(day: [Booking], id: Int) -> List<Booking> { day.filter(other => other.id != id) }

pub fn in_hall(day: [Booking], hall: Int) -> List<Booking> {
  day.filter(it => it.slot.room.hall == hall)
}

// The day with `booking` in it, in place of any earlier version.
pub fn including(day: [Booking], booking: Booking) -> List<Booking> {
  without(day, booking.id) + [booking]
}

// Why a booking can be tried in its own hall alone.
pub proof fn fitting_its_hall_is_enough(building: Building, day: [Booking], offer: Booking) {
  spec hall = including(in_hall(day, offer.slot.room.hall), offer)
  spec whole = including(day, offer)

  require is_sound(building, day) and is_sound(building, hall)
  require day.all(it => it.id != offer.id)

  claim is_sound(building, whole)
  claim reset_start(building, whole, offer) == reset_start(building, hall, offer)

  prove whole == day + [offer]
  prove hall == in_hall(day, offer.slot.room.hall) + [offer]
  prove every it in whole {
    if it.slot.room.hall == offer.slot.room.hall {
      hall.has(it) and reset_start(building, whole, it) == reset_start(building, hall, it)
    } else {
      reset_start(building, whole, it) == reset_start(building, day, it)
    }
  } by {
    if it.slot.room.hall == offer.slot.room.hall {
      jobs_go_by_the_hall(building, hall, whole, it)
    } else {
      jobs_go_by_the_hall(building, day, whole, it)
    }
  }
}
