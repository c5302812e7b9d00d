// What a form would do on each date of a series, and doing all of that or none of it.
import time { Date }
import ./alternatives { Day, suits_day }
import ./booking { Booking, Slot }
import ./building { Building }
import ./day { Fault, find_fault, including }
import ./diary { Diary, Meeting, Refusal }
import ./now { Now }
import ./pattern { Pattern }
import ./setup { reset_minutes }

// How a date that won't fit is settled. Skipping a saved meeting leaves it as it was.
pub type Choice = skip | pick(Slot)

// `booking` and `date` are the form's, and `series` is the id of the saved series or of the new
// one. `choices` go by the meetings' ids. If the later meetings are to change too, `opened_as` is
// the booking as it was when its form was opened.
pub data Request {
  date: Date,
  booking: Booking,
  series: Int,
  pattern: Pattern,
  id_base: Int,
  choices: Map<Int, Choice> = Map(),
  opened_as: Booking? = none,
}

// One meeting of a request. `was` is how it's saved, or none if it's new.
pub data Wish { date: Date, was: Meeting?, wanted: Booking, choice: Choice? }

pub type Outcome = fits(reset_minutes: Int) | skipped | wont_fit(Refusal)
pub data ListedDate { wish: Wish, outcome: Outcome }

// The diary is no longer as the page listed it.
pub data Outdated {}

pub fn Wish.booking(self) -> Booking {
  if @choice is some(:pick(slot)) { Booking { ..@wanted, slot } } else { @wanted }
}

// The day that a saved meeting is leaving, if it's moving to another.
fn Wish.day_left(self) -> Date? {
  was = try @was
  if was.date == @date or @choice == :skip { none } else { was.date }
}

fn Wish.joins_series(self) -> Bool { @was?.booking.series != @wanted.series }

pub fn Wish.touches(self, date: Date) -> Bool { @date == date or @day_left() == date }

pub fn ListedDate.wont_fit(self) -> Bool { @outcome is :wont_fit(_) }

fn Request.wish(self, date: Date, take was: Meeting?, booking: Booking) -> Wish {
  Wish {
    date,
    was,
    wanted: Booking { ..booking, series: @series },
    choice: @choices.get(booking.id),
  }
}

// A new meeting's id goes by its date, so that its choice stays with that date as the form changes.
pub fn Request.new_id_on(self, date: Date) -> Int { @id_base + date.day_number() }

fn Request.new_wish(self, date: Date) -> Wish {
  @wish(date, none, Booking { ..@booking, id: @new_id_on(date) })
}

// Whether this booking is the form's own meeting or a new one, as it would be saved on that date.
pub fn Request.is_from_form(self, date: Date, booking: Booking) -> Bool {
  [@wish(date, none, @booking), @new_wish(date)].any(
    it => it.choice != :skip and it.booking() == booking
  )
}

// `other`, with each detail that differs between `was` and `edited`.
fn with_changes(other: Booking, was: Booking, edited: Booking) -> Booking {
  claim if was == edited { result == other }
  claim (result.id, result.series, result.leftover) == (other.id, other.series, other.leftover)

  has_new_times = (was.slot.start, was.slot.end) != (edited.slot.start, edited.slot.end)
  times = if has_new_times { edited.slot } else { other.slot }
  Booking {
    ..other,
    title: if was.title != edited.title { edited.title } else { other.title },
    people: if was.people != edited.people { edited.people } else { other.people },
    slot: times.in_room(
      if was.slot.room != edited.slot.room { edited.slot.room } else { other.slot.room }
    ),
    layout: if was.layout != edited.layout { edited.layout } else { other.layout },
    equipment: if was.equipment != edited.equipment { edited.equipment } else { other.equipment },
  }
}

// Whether a saved booking is the form's own, or one of the later ones that are to change with it.
spec fn Request.reaches(self, date: Date, it: Booking) -> Bool {
  it.id == @booking.id or (@opened_as is not none and it.series == @series and date > @date)
}

// A wish has just the choice that she made, and only the form's own can change a meeting's date.
spec fn Request.allows(self, wish: Wish) -> Bool {
  if wish.choice != @choices.get(wish.wanted.id) { return false }
  was = wish.was else return true
  was.booking.id == wish.wanted.id
    and @reaches(was.date, was.booking)
    and (was.date == wish.date or was.booking.id == @booking.id)
}

fn later_wishes(diary: Diary, request: Request) -> List<Wish> {
  was = request.opened_as else return []
  diary.meetings(request.series)
    .filter(it => it.date > request.date and it.booking.id != request.booking.id)
    .map(it => request.wish(it.date, it, with_changes(it.booking, was, request.booking)))
}

// The form's own meeting is first.
pub fn wishes(diary: Diary, request: Request) -> List<Wish> {
  claim every wish in result { request.allows(wish) }

  // No date is left out, and none comes back from before the old last date.
  spec reached_before = diary.pattern(request.series)?.last else request.date
  claim every date: Date {
    date == request.date
      or result.any(it => it.date == date and it.was is none)
        == (reached_before < date <= request.pattern.last and request.pattern.falls_on(date))
  }

  own = match diary.find(request.booking.id) {
    some((date, booking)) => request.wish(request.date, Meeting { date, booking }, request.booking)
    none => request.new_wish(request.date)
  }

  reached = diary.pattern(request.series)?.last else request.date
  added = request.pattern.dates_after(reached).map(date => request.new_wish(date))
  [own][..] + later_wishes(diary, request) + added
}

fn going_ahead(all: [Wish], date: Date) -> List<Wish> {
  all.filter(it => it.date == date and it.choice != :skip)
}

// A day before any wish is granted, but after the form's own meeting, if it's moving, has left.
fn starting_day(diary: Diary, all: [Wish], date: Date, now: Now) -> List<Booking> {
  claim every it in result { diary.on(date).has(it) }
  claim every it in diary.on(date) {
    it.is_setup() or result.has(it) or any wish in all { wish.replaces(date, it) }
  }

  claim result == diary.on(date) or any wish in all {
    wish.day_left() == date and result == diary.left_by(wish.wanted.id, date, now)
  }

  leaving = all.first_where(it => it.day_left() == date) else return diary.on(date)
  diary.left_by(leaving.wanted.id, date, now)
}

fn day_with(day: [Booking], granted: [Wish]) -> List<Booking> {
  claim every wish in granted { result.has(wish.booking()) }
  claim every it in result {
    day.has(it) or any wish in granted { wish.booking() == it }
  }

  claim every it in day {
    result.has(it) or any wish in granted { wish.was?.booking == it }
  }

  day.filter(it => granted.all(wish => wish.was?.booking != it)) + granted.map(it => it.booking())
}

// Halls have no bearing on each other, so with a year of days to try, this leaves out those that
// the wishes don't touch. The whole day is still checked when it's saved.
fn fault_with(building: Building, day: [Booking], granted: [Wish]) -> Fault? {
  halls = granted.map(it => it.booking().slot.room.hall)
    + granted.filter_map(it => it.was?.booking.slot.room.hall)
  find_fault(building, day_with(day.filter(it => halls.has(it.slot.room.hall)), granted))
}

// `here` is all the wishes for one day. Two may fit together though neither would alone, so only
// if they don't are they tried in turn.
fn refusals(building: Building, day: [Booking], here: [Wish]) -> List<(Wish, Refusal)> {
  if here.size > 1 and fault_with(building, day, here) is none { return [] }
  var granted = List<Wish>(), refused = List<(Wish, Refusal)>()
  for wish in here {
    tried = granted + [wish]
    match fault_with(building, day, tried) {
      none => granted = tried
      some(fault) =>
        refused.push((wish, Refusal { date: wish.date, bookings: day_with(day, tried), fault }))
    }
  }

  refused
}

fn refusal_to_leave(diary: Diary, wish: Wish, now: Now) -> Refusal? {
  diary.refusal_to_remove(try wish.day_left(), wish.wanted.id, now)
}

fn outcome_of(diary: Diary, all: [Wish], wish: Wish, now: Now) -> Outcome {
  claim (result == :skipped) == (wish.choice == :skip)

  if wish.choice == :skip { return :skipped }
  if refusal_to_leave(diary, wish, now) is some(refusal) { return :wont_fit(refusal) }
  day = starting_day(diary, all, wish.date, now)
  here = going_ahead(all, wish.date)
  refused = refusals(diary.building, day, here)
  if refused.first_where(it => it.0 == wish) is some((_, refusal)) { return :wont_fit(refusal) }
  granted = here.filter(other => refused.all(it => it.0 != other))
  :fits(reset_minutes(diary.building, day_with(day, granted), wish.booking()))
}

// What the form lists.
pub fn lines(diary: Diary, request: Request, now: Now) -> List<ListedDate> {
  claim result.map(line => line.wish) == wishes(diary, request)
  claim every line in result {
    request.allows(line.wish) and (line.outcome == :skipped) == (line.wish.choice == :skip)
  }

  all = wishes(diary, request)
  all.map(wish => ListedDate { wish, outcome: outcome_of(diary, all, wish, now) })
}

// The form's booking, in the rooms that every date that isn't skipped could have. Picks don't
// count.
pub fn offers(diary: Diary, request: Request, now: Now) -> List<Booking> {
  claim every offer in result {
    every wish in wishes(diary, request) {
      if wish.choice != :skip
          and starting_day(diary, wishes(diary, request), wish.date, now) returns others
          and including(others, offer) returns _ {
        suits_day(
          diary.building,
          Day { date: wish.date, bookings: others },
          request.booking,
          offer,
          now,
        )
      }
    }
  }

  all = wishes(diary, request)
  dates = all.filter(it => it.choice != :skip).map(it => it.date)

  // No room helps two meetings to share a time, or a booking to leave a day that relies on it.
  if Set.of(dates).size < dates.size
      or all.any(it => refusal_to_leave(diary, it, now) is not none) {
    return []
  }

  days = dates.map(date => Day { date, bookings: starting_day(diary, all, date, now) })
  prove every wish in all {
    wish.choice == :skip
      or days.has(Day { date: wish.date, bookings: starting_day(diary, all, wish.date, now) })
  }

  alternatives.on_every_day(diary.building, days, request.booking, now)
}

// At least one date has to be left, and if any are being added, one of those.
pub fn is_settled(listed: [ListedDate]) -> Bool {
  is_adding = listed.any(it => it.wish.joins_series())
  listed.all(it => not it.wont_fit())
    and listed.any(it => it.outcome is :fits(_) and it.wish.joins_series() == is_adding)
}

spec fn Wish.replaces(self, date: Date, it: Booking) -> Bool {
  was = @was else return false
  @choice != :skip
    and if date == @date { was.booking == it } else { date == was.date and @wanted.id == it.id }
}

fn day_after(diary: Diary, all: [Wish], date: Date, now: Now) -> List<Booking> {
  claim every wish in all {
    wish.choice == :skip or wish.date != date or result.has(wish.booking())
  }

  claim every it in result {
    diary.on(date).has(it) or any wish in all {
      wish.choice != :skip and wish.date == date and wish.booking() == it
    }
  }

  claim every it in diary.on(date) {
    it.is_setup() or result.has(it) or any wish in all { wish.replaces(date, it) }
  }

  day_with(starting_day(diary, all, date, now), going_ahead(all, date))
}

// Grants every wish that isn't skipped, or none.
pub fn grant(edit diary: Diary, all: [Wish], now: Now) {
  claim if fails { identical(diary, old diary) }
  claim identical(diary.building, old diary.building)
  claim every date: Date {
    all.any(wish => wish.touches(date)) or diary.on(date) == (old diary).on(date)
  }

  claim if succeeds {
    every wish in all {
      wish.choice == :skip or diary.on(wish.date).has(wish.booking())
    }
  }

  claim every date: Date {
    every it in diary.on(date) {
      (old diary).on(date).has(it) or any wish in all {
        wish.choice != :skip and wish.date == date and wish.booking() == it
      }
    }
  }

  claim every date: Date {
    every it in (old diary).on(date) {
      it.is_setup() or diary.on(date).has(it) or any wish in all { wish.replaces(date, it) }
    }
  }

  dates = all.map(it => it.date) + all.filter_map(it => it.day_left())
  var changed = diary
  for date in dates { changed.set_day(date, day_after(diary, all, date, now)) }
  diary = changed
}

// `listed` is what the page showed, perhaps for a diary that another tab has just changed.
pub fn save(edit diary: Diary, request: Request, listed: [ListedDate], now: Now) {
  claim if fails { identical(diary, old diary) }
  claim identical(diary.building, old diary.building)

  // Each listed meeting is saved as it was listed, unless she chose to skip it.
  claim if succeeds {
    every line in listed {
      line.wish.choice == request.choices.get(line.wish.wanted.id)
        and (line.wish.choice == :skip or diary.on(line.wish.date).has(line.wish.booking()))
    }
  }

  // Nothing else is added, and no real booking goes unless a listed one takes its place.
  claim every date: Date {
    every it in diary.on(date) {
      (old diary).on(date).has(it) or any line in listed {
        line.outcome is :fits(_) and line.wish.date == date and line.wish.booking() == it
      }
    }
  }

  claim every date: Date {
    every it in (old diary).on(date) {
      it.is_setup()
        or diary.on(date).has(it)
        or any line in listed { line.outcome is :fits(_) and line.wish.wanted.id == it.id }
    }
  }

  // Whatever was listed, no real booking outside the series is touched, and nor is an earlier one.
  claim every date: Date {
    every it in (old diary).on(date) {
      it.is_setup() or diary.on(date).has(it) or request.reaches(date, it)
    }
  }

  if lines(diary, request, now) != listed or not is_settled(listed) { fail Outdated {} }
  grant(edit diary, listed.map(it => it.wish), now)

  // A form that adds nothing mustn't put back a last date that another tab has just changed.
  if listed.any(it => it.wish.joins_series()) {
    diary.record_pattern(request.series, request.pattern)
  }
}
