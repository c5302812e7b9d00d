// The building and all of its bookings. Only this file can change a Diary, and it refuses any
// change that would leave a day unsound.
import json { Json }
import time { Date }
import ./booking { Booking }
import ./building { Building }
import ./day { Fault, find_fault, including, is_sound, without }
import ./now { Now }
import ./pattern { Pattern }
import ./removal { after_keeping, after_leaving, setup_of, without_idle }
import ./setup { has_same_jobs }

// `patterns` has the pattern of each series, by its id.
pub type Diary {
  pub readonly building: Building,
  days: Map<Date, List<Booking>>,
  patterns: Map<Int, Pattern> = Map(),
}
  claim every _, bookings in @days { is_sound(@building, bookings) }

pub Diary is Json { omits_defaults = true }

pub data Meeting { date: Date, booking: Booking }

// `bookings` is the day as the change would have left it.
pub data Refusal { date: Date, bookings: List<Booking>, fault: Fault }

pub fn Diary.new(take building: Building) -> Diary { Diary { building, days: Map() } }

pub fn Diary.on(self, date: Date) -> [Booking] {
  claim is_sound(@building, result)

  @days.get(date) else []
}

spec fn Diary.is_same_except(self, date: Date, before: Diary) -> Bool {
  identical(@building, before.building)
    and every other: Date { other == date or @on(other) == before.on(other) }
}

// No real booking has gone from any day, other than those with these ids.
spec fn Diary.has_meetings_of(self, before: Diary, ids: [Int]) -> Bool {
  every date: Date {
    every it in before.on(date) { it.is_setup() or ids.has(it.id) or @on(date).has(it) }
  }
}

// Replaces all of one day's bookings.
pub fn Diary.set_day(edit self, date: Date, bookings: [Booking]) {
  claim succeeds == is_sound(old @building, bookings)
  claim if fails { identical(self, old self) } else { @on(date) == bookings }
  claim @is_same_except(date, old self)

  if find_fault(@building, bookings) is some(fault) { fail Refusal { date, bookings, fault } }
  @days[date] = bookings
}

// Adds a booking, or changes the one on that day that has its id.
pub fn Diary.book(edit self, date: Date, booking: Booking) {
  claim succeeds == is_sound(old @building, including((old self).on(date), booking))
  claim if fails { identical(self, old self) } else { @on(date).has(booking) }
  claim if succeeds {
    @on(date) == (old self).on(date).filter(other => other.id != booking.id) + [booking]
  }

  claim @is_same_except(date, old self)

  @set_day(date, including(@on(date), booking))
}

// What a day would have left if this booking were taken off it.
pub fn Diary.left_by(self, id: Int, date: Date, now: Now) -> List<Booking> {
  after_leaving(@building, @on(date), id, now.minute_on(date))
}

// Even this can be refused, since the next booking may then have more furniture to change.
pub fn Diary.remove(edit self, date: Date, id: Int, now: Now) {
  claim succeeds == is_sound(old @building, (old self).left_by(id, date, now))
  claim if fails { identical(self, old self) }
  claim if succeeds { @on(date) == (old self).left_by(id, date, now) }
  claim @has_meetings_of(old self, [id])
  claim @is_same_except(date, old self)

  @set_day(date, @left_by(id, date, now))
}

// Why `remove` would fail, or none if it wouldn't.
pub fn Diary.refusal_to_remove(self, date: Date, id: Int, now: Now) -> Refusal? {
  claim (result is none) == is_sound(@building, @left_by(id, date, now))

  bookings = @left_by(id, date, now)
  fault = try find_fault(@building, bookings)
  Refusal { date, bookings, fault }
}

// Removes a booking, and leaves its setup in its place.
pub fn Diary.keep_setup(edit self, date: Date, id: Int, needed_by: Int?, now: Now) {
  claim succeeds
  claim @is_same_except(date, old self)

  // A room that has been set out keeps just the jobs that were done there.
  claim if needed_by is none
      and (old self).on(date).first_where(it => it.id == id and not it.is_setup()) is some(was) {
    kept = setup_of(was, none)
    not @on(date).has(was)
      and @on(date).has(kept)
      and has_same_jobs(@building, (old self).on(date), was, @on(date), kept)
  }

  // Every other real booking is still there, with the same jobs.
  claim every other in (old self).on(date) {
    if other.id != id and not other.is_setup() {
      @on(date).has(other)
        and has_same_jobs(@building, (old self).on(date), other, @on(date), other)
    }
  }

  // Another tab may just have removed it.
  removed = @on(date).first_where(it => it.id == id and not it.is_setup()) else return
  @set_day(date, after_keeping(@building, @on(date), removed, needed_by, now.minute_on(date)))
}

// Whether every day but `date` could do without the booking that has this id.
pub spec fn Diary.can_spare(self, id: Int, date: Date, now: Now) -> Bool {
  every other: Date {
    other == date or is_sound(@building, @left_by(id, other, now))
  }
}

pub spec fn Diary.can_take(self, date: Date, booking: Booking, now: Now) -> Bool {
  @can_spare(booking.id, date, now) and is_sound(@building, including(@on(date), booking))
}

// Books it as `book` does, and takes it off any other day that it was on.
pub fn Diary.move_to(edit self, date: Date, booking: Booking, now: Now) {
  claim succeeds == (old self).can_take(date, booking, now)
  claim if fails { identical(self, old self) } else { @on(date).has(booking) }
  claim identical(@building, old @building)
  claim @has_meetings_of(old self, [booking.id])

  // It's on `date` alone, once, and that day keeps all of its other bookings.
  claim if succeeds {
    @on(date) == (old self).on(date).filter(other => other.id != booking.id) + [booking]
  }

  claim if succeeds {
    every day: Date {
      day == date or @on(day) == (old self).left_by(booking.id, day, now)
    }
  }

  var changed = self
  for other_date, bookings in @days {
    invariant identical(changed.building, @building)
    invariant every day: Date {
      if day == date or _rest.has(day) {
        changed.on(day) == @on(day)
      } else {
        changed.on(day) == @left_by(booking.id, day, now)
      }
    }

    if other_date != date and bookings.any(other => other.id == booking.id) {
      changed.remove(other_date, booking.id, now)
    }
  }

  changed.book(date, booking)
  self = changed
}

// Removes one booking and saves another as one change, since neither may fit without the other.
pub fn Diary.replace(edit self, date: Date, id: Int, booking: Booking, now: Now) {
  claim if fails { identical(self, old self) }
  claim identical(@building, old @building)
  claim @has_meetings_of(old self, [id, booking.id])
  claim if succeeds {
    before = (old self).on(date)
    left = including(without(before, id), booking)
    @on(date) == including(without_idle(@building, before, left, now.minute_on(date)), booking)
  }

  claim if succeeds {
    every day: Date {
      day == date or @on(day) == (old self).left_by(booking.id, day, now)
    }
  }

  left = including(without(@on(date), id), booking)
  var changed = self
  changed.set_day(date, without_idle(@building, @on(date), left, now.minute_on(date)))
  prove changed.has_meetings_of(self, [id, booking.id])

  // Another tab may just have put it on another day.
  changed.move_to(date, booking, now)
  self = changed
}

// Why `move_to` would fail, or none if it wouldn't.
pub fn Diary.refusal_of(self, date: Date, booking: Booking, now: Now) -> Refusal? {
  claim (result is none) == @can_take(date, booking, now)

  var trial = copy self
  trial.move_to(date, booking, now) catch refusal { return refusal }
  none
}

pub fn Diary.find(self, id: Int) -> (Date, Booking)? {
  claim if result is some((date, found)) { found.id == id and @on(date).has(found) }
  claim if result is none {
    every date: Date { @on(date).all(other => other.id != id) }
  }

  for date, bookings in @days {
    if bookings.first_where(booking => booking.id == id) is some(found) { return (date, found) }
  }

  none
}

pub fn Diary.pattern(self, series: Int) -> Pattern? { @patterns.get(series) }

// A series keeps the pattern that it began with, and here its last date can only get later. That's
// why a date that was skipped or removed never comes back.
pub fn Diary.record_pattern(edit self, series: Int, pattern: Pattern) {
  claim match (old self).pattern(series) {
    none => @pattern(series) == pattern
    some(was) => @pattern(series) is some(kept)
      and (kept.repeat, kept.first, kept.gaps) == (was.repeat, was.first, was.gaps)
      and kept.last == if was.last < pattern.last { pattern.last } else { was.last }
  }

  claim identical(@days, old @days) and identical(@building, old @building)

  edit kept = @patterns.get_or_insert(series, pattern)
  if kept.last < pattern.last { kept.last = pattern.last }
}

// Brings a series' last date forward, before its later meetings are removed.
pub fn Diary.shorten_pattern(edit self, series: Int, last: Date) {
  claim identical(@days, old @days) and identical(@building, old @building)
  claim every other: Int {
    other == series or @pattern(other) == (old self).pattern(other)
  }

  claim if (old self).pattern(series) is some(was) {
    @pattern(series) is some(kept) and kept.last == last and every date: Date {
      kept.falls_on(date)
        == (was.falls_on(date)
          and (date <= last or date > was.last or @on(date).any(it => it.is_in(series))))
    }
  }

  was = @pattern(series) else panic("only a series with a pattern has a last date")
  empty = was.dates_after(last).filter(date => not @on(date).any(it => it.is_in(series)))
  @patterns[series] = Pattern { ..was, last, gaps: was.gaps + empty }
}

// A series' meetings as they now stand, with the earliest first.
pub fn Diary.meetings(self, series: Int) -> List<Meeting> {
  claim every it: Meeting {
    result.has(it) == (@on(it.date).has(it.booking) and it.booking.is_in(series))
  }

  var found = List<Meeting>()
  for date, bookings in @days {
    invariant every it: Meeting {
      found.has(it)
        == (not _rest.has(it.date) and @on(it.date).has(it.booking) and it.booking.is_in(series))
    }

    found += bookings.filter(it => it.is_in(series)).map(booking => Meeting { date, booking })
  }

  found.sorted_by(it => (it.date, it.booking.slot.start))
}

// The rooms can only change in ways that every booking still fits.
pub fn Diary.rebuild(edit self, take building: Building) {
  claim succeeds == every date: Date { is_sound(building, (old self).on(date)) }
  claim if fails { identical(self, old self) } else { identical(@days, old @days) }
  claim if succeeds { identical(@building, building) }

  for date, bookings in @days {
    if find_fault(building, bookings) is some(fault) { fail Refusal { date, bookings, fault } }
  }

  @building = building
}

pub fn Diary.only(self, date: Date) -> Diary {
  var days = Map<Date, List<Booking>>()
  days[date] = @on(date)
  Diary { building: @building, days, patterns: @patterns }
}

pub fn Diary.has_bookings_before(self, date: Date) -> Bool {
  @days.any((other, bookings) => other < date and not bookings.is_empty())
}

pub fn Diary.clear_before(edit self, first_kept: Date) {
  claim every date: Date {
    if date < first_kept { @on(date).is_empty() } else { @on(date) == (old self).on(date) }
  }

  claim identical(@building, old @building)

  @days.retain((date, _) => date >= first_kept)
  in_use = Set.of(@days.values().flat_map(bookings => bookings.filter_map(it => it.series)))
  @patterns.retain((series, _) => in_use.has(series))
}

// Reading a Diary checks its rules. Text that was changed by hand might also repeat an id.
pub fn Diary.from_saved(text: Str) -> Diary? {
  found = try json.try_decode<Diary>(text)
  hall_ids = found.building.halls.map(hall => hall.id)
  booking_ids = found.days.values().flat_map(bookings => bookings.map(booking => booking.id))
  if [hall_ids, booking_ids].all(ids => Set.of(ids).size == ids.size) { found } else { none }
}

pub fn Diary.days_unlike(self, other: Diary) -> List<Date> {
  (@days.keys() + other.days.keys()).filter(date => @on(date) != other.on(date))
}
