// The nearest times and rooms for a booking that won't fit where it's wanted.
import time { Date }
import ./booking { Booking, Minute, Slot, closing, opening, step }
import ./building { Building, Room }
import ./day { find_fault, including, is_sound, is_suited }
import ./diary { Diary }

const max_other_rooms = 3
const days_searched = 14

// An alternative is the same booking somewhere else, where everyone has a seat and it would be
// accepted.
spec fn is_alternative(
  building: Building,
  day: [Booking],
  wanted: Booking,
  offer: Booking,
) -> Bool {
  seats = building.parts(offer.slot.room).sum(part => part.seats_in(wanted.layout))
  seats >= wanted.people
    and offer == Booking { ..wanted, slot: offer.slot }
    and offer.slot.length() == wanted.slot.length()
    and is_sound(building, including(day, offer))
}

// The booking moved to this room and time, or none if it doesn't fit there.
fn moved(building: Building, day: [Booking], wanted: Booking, room: Room, start: Int) -> Booking? {
  claim if result is some(offer) { is_alternative(building, day, wanted, offer) }
  claim if result is some(offer) { offer.slot.room == room and offer.slot.start == start }

  slot = Slot {
    room,
    start: try Minute.of(start),
    end: try Minute.of(start + wanted.slot.length()),
  }

  // Most times fail this test, which is much quicker than working out the whole day's resetting.
  if day.any(other => other.id != wanted.id and other.slot.clashes_with(slot)) { return none }
  offer = Booking { ..wanted, slot }
  if not is_suited(building, offer) { return none }
  if find_fault(building, including(day, offer)) is none { offer } else { none }
}

// Tries each of `starts` in turn.
fn first_fit(
  building: Building,
  day: [Booking],
  wanted: Booking,
  room: Room,
  starts: [Int],
) -> Booking? {
  claim if result is some(offer) { is_alternative(building, day, wanted, offer) }

  for start in starts {
    if moved(building, day, wanted, room, start) is some(offer) { return offer }
  }

  none
}

fn starts_nearest_first(wanted: Minute, earliest: Int) -> List<Int> {
  starts = List.filled_by((closing - opening) / step, i => opening + i * step)
  starts.filter(start => start >= earliest).sorted_by(start => (start - wanted).abs())
}

// Offers the nearest earlier and later times in the same room, and the nearest time in a few other
// rooms. They're in order of how far the booking moves, and none starts before `earliest`.
pub fn nearest(
  building: Building,
  day: [Booking],
  wanted: Booking,
  earliest: Int = opening,
) -> List<Booking> {
  claim every offer in result { is_alternative(building, day, wanted, offer) }

  (home, start) = (wanted.slot.room, wanted.slot.start)
  starts = starts_nearest_first(start, earliest)
  other_rooms = building.rooms().filter(room => room != home)
  var offers = other_rooms.filter_map(room => first_fit(building, day, wanted, room, starts))
  offers.sort_by(offer => rank(building, wanted, offer))
  offers.truncate(max_other_rooms)

  for side in [starts.filter(it => it < start), starts.filter(it => it >= start)] {
    if first_fit(building, day, wanted, home, side) is some(offer) { offers.push(offer) }
  }

  offers.sort_by(offer => rank(building, wanted, offer))
  offers
}

// Between equally near offers, the same room comes first, and then the smallest.
fn rank(building: Building, wanted: Booking, offer: Booking) -> (Int, Bool, Int) {
  room = offer.slot.room
  distance = (offer.slot.start - wanted.slot.start).abs()
  (distance, room != wanted.slot.room, building.seats(room, offer.layout))
}

// For when `date` is full: the best offer on the next weekday that has one.
pub fn on_a_later_day(diary: Diary, date: Date, wanted: Booking) -> (Date, Booking)? {
  claim if result is some((later, offer)) {
    is_alternative(diary.building, diary.on(later), wanted, offer)
  }

  for days in 1..=days_searched {
    later = try date.plus_days(days)
    if later.weekday() > 5 { continue }
    offer = nearest(diary.building, diary.on(later), wanted).first() else continue

    // A saved booking may not be able to leave its own day, if the next one relies on its setup.
    return if diary.refusal_of(later, offer) is none { (later, offer) } else { none }
  }

  none
}
