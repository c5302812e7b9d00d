// The nearest times and rooms for a booking that won't fit where it's wanted.
import time { Date }
import ./booking { Booking, Minute, Slot, closing, opening, step }
import ./building { Building, Room }
import ./day { find_fault, fitting_its_hall_is_enough, in_hall, including, is_sound, is_suited }
import ./diary { Diary, Refusal }
import ./now { Now }
import ./setup { reset_start }

const max_other_rooms = 3
const max_series_rooms = 3
const days_searched = 14

// An alternative is the same booking somewhere else, where everyone has a seat and it would be
// accepted.
spec fn is_alternative(
  building: Building,
  day: [Booking],
  wanted: Booking,
  offer: Booking,
) -> Bool {
  seats = building.parts(offer.slot.room).sum(part => part.seats_in(wanted.layout))
  seats >= wanted.people
    and offer == Booking { ..wanted, slot: offer.slot }
    and offer.slot.length() == wanted.slot.length()
    and is_sound(building, including(day, offer))
}

spec fn is_in_time(building: Building, day: [Booking], offer: Booking, earliest: Int) -> Bool {
  reset_start(building, including(day, offer), offer) >= earliest
}

// Whether the day would be sound with the booking in this slot, and its resetting needn't begin
// before `earliest`. `including` only fails to return if memory runs out.
spec fn fits(
  building: Building,
  day: [Booking],
  wanted: Booking,
  earliest: Int,
  slot: Slot,
) -> Bool {
  slot.length() == wanted.slot.length()
    and including(day, Booking { ..wanted, slot }) returns _
    and is_sound(building, including(day, Booking { ..wanted, slot }))
    and is_in_time(building, day, Booking { ..wanted, slot }, earliest)
}

spec fn shift(slot: Slot, wanted: Booking) -> Int { (slot.start - wanted.slot.start).abs() }

spec fn is_nearest_first(starts: [Int], wanted: Int) -> Bool {
  every i in 0..starts.size {
    every j in 0..i { (starts[j] - wanted).abs() <= (starts[i] - wanted).abs() }
  }
}

spec fn has_one_as_near(offers: [Booking], wanted: Booking, slot: Slot) -> Bool {
  any offer in offers { shift(offer.slot, wanted) <= shift(slot, wanted) }
}

// The quick tests in `moved` turn away nothing that fits.
proof fn quick_tests_pass(building: Building, day: [Booking], offer: Booking) {
  require is_sound(building, including(day, offer))
  claim is_suited(building, offer)
  claim every other in day {
    other.id == offer.id or not other.slot.clashes_with(offer.slot)
  }
}

// The booking moved to this room and time, or none if it doesn't fit there.
fn moved(
  building: Building,
  day: [Booking],
  wanted: Booking,
  earliest: Int,
  room: Room,
  start: Int,
) -> Booking? {
  claim if result is some(offer) { is_alternative(building, day, wanted, offer) }
  claim if result is some(offer) { is_in_time(building, day, offer, earliest) }
  claim if result is some(offer) { offer.slot.room == room and offer.slot.start == start }
  claim every slot: Slot {
    if slot.room == room and slot.start == start and fits(building, day, wanted, earliest, slot) {
      result is not none
    }
  }

  slot = Slot {
    room,
    start: try Minute.of(start),
    end: try Minute.of(start + wanted.slot.length()),
  }

  proof if fits(building, day, wanted, earliest, slot) {
    quick_tests_pass(building, day, Booking { ..wanted, slot })
  }

  // Most times fail this test, which is much quicker than working out the whole day's resetting.
  if day.any(other => other.id != wanted.id and other.slot.clashes_with(slot)) { return none }
  offer = Booking { ..wanted, slot }
  if not is_suited(building, offer) { return none }
  changed = including(day, offer)
  if reset_start(building, changed, offer) < earliest { return none }
  if find_fault(building, changed) is none { offer } else { none }
}

// Tries each of `starts` in turn.
fn first_fit(
  building: Building,
  day: [Booking],
  wanted: Booking,
  earliest: Int,
  room: Room,
  starts: [Int],
) -> Booking? {
  claim if result is some(offer) { is_alternative(building, day, wanted, offer) }
  claim if result is some(offer) { is_in_time(building, day, offer, earliest) }
  claim if result is some(offer) { starts.has(offer.slot.start) }
  claim if is_nearest_first(starts, wanted.slot.start) {
    every slot: Slot {
      if slot.room == room
          and starts.has(slot.start)
          and fits(building, day, wanted, earliest, slot) {
        result is some(offer) and shift(offer.slot, wanted) <= shift(slot, wanted)
      }
    }
  }

  for start in starts {
    if moved(building, day, wanted, earliest, room, start) is some(offer) { return offer }
  }

  none
}

fn starts_nearest_first(wanted: Minute, earliest: Int) -> List<Int> {
  claim every slot: Slot { result.has(slot.start) == (slot.start >= earliest) }
  claim is_nearest_first(result, wanted)

  starts = List.filled_by((closing - opening) / step, i => opening + i * step)
  prove every slot: Slot { starts[(slot.start - opening) / step] == slot.start }

  starts.filter(start => start >= earliest).sorted_by(start => (start - wanted).abs())
}

// The minute from which an offer's resetting may begin. Today it has to be still to come, unless
// the meeting is over by `end`, since she's then recording the past. An offer for one date goes by
// the end that was wanted. For a whole series, `fits_on` goes by the offer's own end too.
pub fn earliest_offer(date: Date, end: Minute, now: Now) -> Int {
  if date == now.date and now.minute < end { now.minute } else { opening }
}

// Offers the nearest earlier and later times in the same room, and the nearest time in a few other
// rooms. They're in order of how far the booking moves, and none needs resetting before
// `earliest`.
pub fn nearest(
  building: Building,
  day: [Booking],
  wanted: Booking,
  earliest: Int = opening,
) -> List<Booking> {
  claim every offer in result { is_alternative(building, day, wanted, offer) }
  claim every offer in result { is_in_time(building, day, offer, earliest) }

  // If it fits anywhere, there's an offer, and nowhere that it fits is nearer than the first.
  claim every slot: Slot {
    if building.rooms().has(slot.room)
        and slot.start >= earliest
        and fits(building, day, wanted, earliest, slot) {
      result.first() is some(best) and shift(best.slot, wanted) <= shift(slot, wanted)
    }
  }

  (home, start) = (wanted.slot.room, wanted.slot.start)
  starts = starts_nearest_first(start, earliest)
  other_rooms = building.rooms().filter(room => room != home)
  var offers =
    other_rooms.filter_map(room => first_fit(building, day, wanted, earliest, room, starts))
  offers.sort_by(offer => rank(building, wanted, offer))

  // The nearest of them is now first, so it isn't among those that are dropped.
  prove every slot: Slot {
    if other_rooms.has(slot.room)
        and slot.start >= earliest
        and fits(building, day, wanted, earliest, slot) {
      offers.size > 0 and shift(offers[0].slot, wanted) <= shift(slot, wanted)
    }
  }

  offers.truncate(max_other_rooms)

  for side in [starts.filter(it => it < start), starts.filter(it => it >= start)] {
    if first_fit(building, day, wanted, earliest, home, side) is some(offer) { offers.push(offer) }
  }

  // Wherever it fits, in another room or in its own, some offer is as near.
  prove every slot: Slot {
    if other_rooms.has(slot.room)
        and slot.start >= earliest
        and fits(building, day, wanted, earliest, slot) {
      has_one_as_near(offers, wanted, slot)
    }
  }

  prove every slot: Slot {
    if slot.room == home
        and slot.start >= earliest
        and fits(building, day, wanted, earliest, slot) {
      has_one_as_near(offers, wanted, slot)
    }
  }

  offers.sort_by(offer => rank(building, wanted, offer))
  prove every offer in offers { shift(offers[0].slot, wanted) <= shift(offer.slot, wanted) }
  offers
}

// Between equally near offers, the same room comes first, and then the smallest.
fn rank(building: Building, wanted: Booking, offer: Booking) -> (Int, Bool, Int) {
  room = offer.slot.room
  distance = (offer.slot.start - wanted.slot.start).abs()
  (distance, room != wanted.slot.room, building.seats(room, offer.layout))
}

// Whether the day that's this long after `date` is a weekday with something to offer.
spec fn has_offers(diary: Diary, date: Date, days: Int, wanted: Booking) -> Bool {
  later = date.plus_days(days) else return false
  later.weekday() <= 5 and not nearest(diary.building, diary.on(later), wanted).is_empty()
}

// A saved booking is `stuck` on its own day if the next one relies on its setup.
pub type LaterDay = offered(date: Date, offer: Booking) | stuck(Refusal) | all_full

// For when `date` is full: the best offer on the next weekday that has one.
pub fn on_a_later_day(diary: Diary, date: Date, wanted: Booking, now: Now) -> LaterDay {
  claim if result is :offered(later, offer) {
    is_alternative(diary.building, diary.on(later), wanted, offer)
  }

  claim if result is :offered(later, offer) {
    diary.can_take(later, offer, now) and any days in 1..=14 {
      date.plus_days(days) == later
        and has_offers(diary, date, days, wanted)
        and every fewer in 1..days { not has_offers(diary, date, fewer, wanted) }
    }
  }

  // Whichever reason the page gives for offering no day, it's the true one.
  claim if result is :stuck(_) {
    any later: Date { not diary.can_spare(wanted.id, later, now) }
  }

  claim if result is :all_full {
    every days in 1..=14 { not has_offers(diary, date, days, wanted) }
  }

  for days in 1..=days_searched {
    later = date.plus_days(days) else continue
    if later.weekday() > 5 { continue }
    offer = nearest(diary.building, diary.on(later), wanted).first() else continue
    if diary.refusal_of(later, offer, now) is some(refusal) { return :stuck(refusal) }
    return :offered(later, offer)
  }

  :all_full
}

// One date of a series, with the bookings that its meeting has to fit among.
pub data Day { date: Date, bookings: List<Booking> }

// It's an alternative on that day, and if it's still to finish today, its resetting isn't overdue.
pub spec fn suits_day(
  building: Building,
  day: Day,
  wanted: Booking,
  offer: Booking,
  now: Now,
) -> Bool {
  is_alternative(building, day.bookings, wanted, offer)
    and (day.date != now.date
      or offer.slot.end <= now.minute
      or is_in_time(building, day.bookings, offer, now.minute))
}

fn fits_on(building: Building, day: Day, wanted: Booking, slot: Slot, now: Now) -> Bool {
  proved require is_sound(building, day.bookings) and slot.length() == wanted.slot.length()
  claim if result and including(day.bookings, Booking { ..wanted, slot }) returns _ {
    suits_day(building, day, wanted, Booking { ..wanted, slot }, now)
  }

  // Even if today's meeting is over, an offer that isn't has to leave time for its resetting.
  earliest = earliest_offer(day.date, max(wanted.slot.end, slot.end), now)

  // Only one hall is affected, unless a saved booking is leaving another, and that's much quicker.
  if day.bookings.any(it => it.id == wanted.id) {
    return moved(building, day.bookings, wanted, earliest, slot.room, slot.start) is not none
  }

  hall = in_hall(day.bookings, slot.room.hall)
  offer = moved(building, hall, wanted, earliest, slot.room, slot.start) else return false
  proof fitting_its_hall_is_enough(building, day.bookings, offer)
  true
}

fn free_slots(room: Room, length: Int, taken: [Slot]) -> List<Slot> {
  claim every slot in result { slot.length() == length }

  in_the_way = taken.filter(it => it.room.shares_floor(room))
  var slots = List<Slot>()
  for start in opening..=closing - length by step {
    slot = Slot { room, start, end: start + length }
    if not in_the_way.any(it => it.clashes_with(slot)) { slots.push(slot) }
  }

  slots
}

// The booking in each room that suits it, at each time when nobody meets there on any of `days`,
// with the best offer first. That leaves few times whose resetting has to be worked out.
fn candidates(building: Building, days: [Day], wanted: Booking) -> List<Booking> {
  claim every it in result {
    it == Booking { ..wanted, slot: it.slot } and it.slot.length() == wanted.slot.length()
  }

  taken = days.flat_map(day => day.bookings.filter(it => it.id != wanted.id).map(it => it.slot))
  building.rooms()
    .filter(room => is_suited(building, Booking { ..copy wanted, slot: wanted.slot.in_room(room) }))
    .flat_map(room => free_slots(room, wanted.slot.length(), taken))
    .map(slot => Booking { ..wanted, slot })
    .sorted_by(offer => rank(building, wanted, offer))
}

// Offers a few rooms for a whole series, each at its nearest time that fits on every one of `days`.
pub fn on_every_day(building: Building, days: [Day], wanted: Booking, now: Now) -> List<Booking> {
  proved require every day in days { is_sound(building, day.bookings) }
  claim every offer in result {
    every day in days {
      if including(day.bookings, offer) returns _ { suits_day(building, day, wanted, offer, now) }
    }
  }

  var offers = List<Booking>()

  // A day that has turned one time away is likely to turn away the next, so it's asked first.
  var awkward = List<Day>()
  for offer in candidates(building, days, wanted) {
    if offers.size == max_series_rooms { break }
    if offers.any(it => it.slot.room == offer.slot.room) { continue }
    if awkward.any(day => not fits_on(building, day, wanted, offer.slot, now)) { continue }
    match days.first_where(day => not fits_on(building, day, wanted, offer.slot, now)) {
      some(day) => awkward.insert(0, day)
      none => offers.push(offer)
    }
  }

  offers
}
