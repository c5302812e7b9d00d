// Checks series against the plain model of a day, in generated buildings with three busy days.
import time { Date }
import ./alternatives { nearest }
import ./booking { Booking, Minute, Slot }
import ./diary { Diary }
import ./generated { BookingPlan, Site }
import ./helpers { dawn, march, monday }
import ./model { walk_through }
import ./now { Now }
import ./pattern { Pattern }
import ./series { Outdated, Request }
import ./series_removal { Cut, SeriesRemoval, lost_after, this_and_later }

type Others = [BookingPlan; 36]

const series_id = 7

fn dates() -> List<Date> { monday.through(march(3)) }

fn busy_diary(site: Site, others: Others) -> Diary {
  var diary = Diary(site.building())
  for id, other in others {
    diary.book(dates()[id % 3], Booking { ..site.booking(other), id }) catch _ {}
  }

  diary
}

fn daily(booking: Booking) -> Request {
  pattern = Pattern { repeat: :weekdays, first: monday, last: march(3) }
  Request { date: monday, booking, series: series_id, pattern, id_base: 100 }
}

// The booking's resetting time on that day, in place of any version there, or none if it won't fit.
fn reset_on(diary: Diary, date: Date, booking: Booking) -> Int? {
  day = diary.on(date).filter(it => it.id != booking.id) + [booking]
  (try walk_through(diary.building, day))[booking.id]
}

test "the offers for a series are the three best rooms, each at its nearest time" (
  site: Site,
  others: Others,
  asked: BookingPlan,
) {
  // The booking with id 0 is usually saved on Monday already.
  (diary, wanted) = (busy_diary(site, others), Booking { ..site.booking(asked), id: each(0, 99) })
  (home, length) = (wanted.slot, wanted.slot.length())
  var best = List<Slot>()
  for room in diary.building.rooms() {
    var fitting = List<Slot>()
    for start in 420..=1260 - length by 5 {
      offer = Booking { ..wanted, slot: Slot { room, start, end: start + length } }
      if dates().all(date => reset_on(diary, date, offer) is not none) { fitting.push(offer.slot) }
    }

    if fitting.min_by(it => ((it.start - home.start).abs(), it.start)) is some(it) { best.push(it) }
  }

  best.sort_by(it => {
    (
      (it.start - home.start).abs(),
      it.room != home.room,
      diary.building.seats(it.room, wanted.layout),
    )
  })

  best.truncate(3)
  expect series.offers(diary, daily(wanted), dawn).map(it => it.slot) == best
}

// Settles each date that won't fit as the form would, by its first alternative or a skip.
fn settled(diary: Diary, take request: Request, picks: Bool) -> Request {
  loop {
    line = series.lines(diary, request, dawn).first_where(it => it.wont_fit()) else return request
    :wont_fit(refusal) = line.outcome else panic("it won't fit")
    offer = nearest(diary.building, refusal.bookings, line.wish.wanted).first()
    expect line.wish.choice is none
    request.choices[line.wish.wanted.id] = if picks and offer is some(it) {
      :pick(it.slot)
    } else {
      :skip
    }
  }
}

fn save_and_check(edit diary: Diary, asked: Request, picks: Bool) {
  request = settled(diary, asked, picks)
  listed = series.lines(diary, request, dawn)
  retitled = Request { ..request, booking: Booking { ..request.booking, title: "Another" } }
  expect series.lines(diary, retitled, dawn).map(it => it.outcome) == listed.map(it => it.outcome)
  if listed.all(it => it.outcome == :skipped) { return }
  before = copy diary
  series.save(edit diary, request, listed, dawn)
  for date in dates() {
    resets = walk_through(diary.building, diary.on(date)) else panic("a diary's day can be run")
    var expected: List<Booking> = before.on(date)
    for line in listed.filter(it => it.wish.date == date and it.outcome != :skipped) {
      booking = line.wish.booking()
      expect line.outcome == :fits(resets[booking.id])
      expected = expected.filter(it => it.id != booking.id) + [booking]
    }

    expect diary.on(date) == expected
  }
}

test "a date is listed as fitting just if the model can run it, and is saved as listed" (
  site: Site,
  others: Others,
  asked: BookingPlan,
  changed: BookingPlan,
  picks: Bool,
) {
  var diary = busy_diary(site, others), request = daily(Booking { ..site.booking(asked), id: 99 })
  for _ in 0..2 {
    for line in series.lines(diary, request, dawn) {
      expect line.wont_fit() == (reset_on(diary, line.wish.date, line.wish.wanted) is none)
    }

    save_and_check(edit diary, request, picks)
    first = diary.meetings(series_id).first() else return
    booking = Booking { ..site.booking(changed), id: first.booking.id }
    request = Request { ..daily(booking), date: first.date, opened_as: first.booking }
  }
}

test "a series with two meetings on a day can be changed and removed, and nothing else is" (
  site: Site,
  others: Others,
  asked: BookingPlan,
  changed: BookingPlan,
  minute: Minute,
  is_set_out: Bool,
) {
  var diary = busy_diary(site, others)
  save_and_check(edit diary, daily(Booking { ..site.booking(asked), id: 99 }), true)
  [first, second, third] = diary.meetings(series_id) else return
  moved = nearest(diary.building, diary.on(second.date), third.booking).first() else return
  diary.move_to(second.date, moved, dawn)
  booking = Booking { ..site.booking(changed), id: first.booking.id }
  save_and_check(edit diary, Request { ..daily(booking), opened_as: first.booking }, true)

  now = Now { date: second.date, minute }
  var removing = SeriesRemoval {
    cut: :from_meeting(booking.id),
    meetings: this_and_later(diary, booking.id),
  }

  while removing.in_doubt(diary, now) is some(it) { removing.set_out[it.booking.id] = is_set_out }
  removing.agreed = removing.rushed(diary, now)
  removing.carry_out(edit diary, now)
  for date in dates() {
    expect diary.on(date).filter(it => not it.is_setup()) == busy_diary(site, others).on(date)
  }

  kept = diary.on(now.date).count(it => it.leftover == :kept_setup)
  expect kept == if is_set_out { removing.set_out.size } else { 0 }
}

test "an earlier last date takes the series' meetings after it, and no other real booking" (
  site: Site,
  others: Others,
  asked: BookingPlan,
  minute: Minute,
  is_set_out: Bool,
) {
  var diary = busy_diary(site, others)
  save_and_check(edit diary, daily(Booking { ..site.booking(asked), id: 99 }), true)
  (before, last, now) = (copy diary, march(each(1, 2)), Now { date: march(2), minute })
  lost = lost_after(diary, series_id, last)
  expect (lost is none)
    == monday.through(last).all(date => before.on(date).all(it => it.series is none))

  opened = before.meetings(series_id).get(each(0..3)) else return
  cut = Cut.after_date(series_id, last, opened.booking.id)
  var removing = SeriesRemoval { cut, meetings: lost else return }
  while removing.in_doubt(diary, now) is some(it) { removing.set_out[it.booking.id] = is_set_out }
  removing.agreed = removing.rushed(diary, now)
  if dates()
      .any(date => last < date < opened.date and before.on(date).any(it => it.series is not none)) {
    expect removing.carry_out(edit diary, now) fails Outdated {}
    expect diary == before
    return
  }

  removing.carry_out(edit diary, now)
  expect diary.pattern(series_id)?.last == last
  for date in dates() {
    expect walk_through(diary.building, diary.on(date)) is not none
    expect diary.on(date).filter(it => not it.is_setup())
      == before.on(date).filter(it => date <= last or it.series is none)
  }
}
