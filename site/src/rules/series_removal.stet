// Removing a series' later meetings, from one of them on, or after an earlier last date.
import time { Date }
import ./booking { Booking }
import ./day { find_fault }
import ./diary { Diary, Meeting }
import ./now { Now }
import ./removal { after_keeping, without_idle }
import ./series { Outdated }
import ./setup { has_begun }

// Only `after_date` changes the series' last date. Each has the id of the meeting that's open.
pub type Cut = from_meeting(opened: Int) | after_date(series: Int, last: Date, opened: Int)

spec fn Cut.opened(self) -> Int {
  match self {
    :from_meeting(id) | :after_date(_, _, id) => id
  }
}

// `meetings` are those that the page listed. `set_out` has the answers about today's rooms, by id,
// and `agreed` the bookings that early setups may be kept for.
pub data SeriesRemoval {
  cut: Cut,
  meetings: List<Meeting>,
  set_out: Map<Int, Bool> = Map(),
  agreed: List<Meeting> = [],
}

pub fn this_and_later(diary: Diary, id: Int) -> List<Meeting> {
  claim every it in result { not it.booking.is_setup() }
  claim if diary.find(id) is some((from, own)) and own.series is some(series_id) {
    every it: Meeting {
      result.has(it)
        == (diary.on(it.date).has(it.booking)
          and it.booking.is_in(series_id)
          and (it.date > from or (it.date == from and it.booking == own)))
    }
  }

  (date, booking) = diary.find(id) else return []
  first = Meeting { date, booking }
  diary.meetings(booking.series else return []).filter(it => it == first or it.date > date)
}

// The meetings that a series would lose by ending on `last`. It's none unless that's earlier than
// its last date, and leaves it a meeting.
pub fn lost_after(diary: Diary, series_id: Int, last: Date) -> List<Meeting>? {
  claim (result is not none)
    == (diary.pattern(series_id) is some(kept) and last < kept.last and any date: Date {
      date <= last and diary.on(date).any(it => it.is_in(series_id))
    })

  claim if result is some(lost) {
    every it: Meeting {
      lost.has(it)
        == (it.date > last and diary.on(it.date).has(it.booking) and it.booking.is_in(series_id))
    }
  }

  kept = try diary.pattern(series_id)
  meetings = diary.meetings(series_id)
  prove every date: Date {
    every booking in diary.on(date) {
      meetings.has(Meeting { date, booking }) == booking.is_in(series_id)
    }
  }

  if last >= kept.last or meetings.all(it => it.date > last) { return none }
  meetings.filter(it => it.date > last)
}

// The first of `meetings` that starts before `opened` does.
pub fn first_before(meetings: [Meeting], opened: Meeting) -> Meeting? {
  meetings.first_where(it => {
    it.date < opened.date
      or (it.date == opened.date and it.booking.slot.start < opened.booking.slot.start)
  })
}

// Whether the cut would still take just the meetings that were listed, and none before the open
// one.
pub fn SeriesRemoval.is_current(self, diary: Diary) -> Bool {
  match @cut {
    :from_meeting(id) => this_and_later(diary, id) == @meetings
    :after_date(series_id, last, opened) => lost_after(diary, series_id, last) == @meetings
      and diary.find(opened) is some((date, booking))
      and first_before(@meetings, Meeting { date, booking }) is none
  }
}

// One of today's meetings whose resetting has begun, and that hasn't been asked about.
pub fn SeriesRemoval.in_doubt(self, diary: Diary, now: Now) -> Meeting? {
  @meetings.first_where(it => {
    it.date == now.date
      and not @set_out.has(it.booking.id)
      and has_begun(diary.building, diary.on(it.date), it.booking, now.minute)
  })
}

fn SeriesRemoval.is_set_out(self, id: Int) -> Bool { @set_out.get(id) == true }

// Only real bookings among `meetings` have gone, and only setups in no series have come.
spec fn loses_only(before: Diary, after: Diary, meetings: [Meeting]) -> Bool {
  identical(before.building, after.building) and every date: Date {
    before.on(date).all(booking => {
      booking.is_setup() or after.on(date).has(booking) or meetings.has(Meeting { date, booking })
    })
      and after.on(date).all(it => before.on(date).has(it) or (it.is_setup() and it.series is none))
  }
}

// Gives the booking that the meeting had to leave an early setup for, if any.
fn SeriesRemoval.take_out(self, edit diary: Diary, meeting: Meeting, now: Now) -> Meeting? {
  proved require @meetings.has(meeting)
  claim succeeds and loses_only(old diary, diary, @meetings)
  claim every id: Int { diary.pattern(id) == (old diary).pattern(id) }
  claim meeting.booking.is_setup() or not diary.on(meeting.date).has(meeting.booking)

  Meeting { date, booking } = meeting
  (building, day, minute) = (diary.building, diary.on(date), now.minute_on(date))
  if not day.has(booking) { return none }
  var rushed: Booking? = none
  if not @is_set_out(booking.id) {
    // Two on one day may be able to go together, though this one couldn't go alone.
    without_any =
      day.filter(it => @is_set_out(it.id) or not @meetings.has(Meeting { date, booking: it }))
    for others in [without_any, day.filter(it => it != booking)] {
      left = without_idle(building, day, others, minute)
      fault = find_fault(building, left) else {
        diary.set_day(date, left)
        return none
      }

      rushed = fault.rushed_by_removal()
    }
  }

  diary.set_day(date, after_keeping(building, day, booking, rushed?.id, minute))
  Meeting { date, booking: try rushed }
}

// The latest goes first, so that no setup is kept for a meeting that's going too.
fn SeriesRemoval.take_all_out(self, edit diary: Diary, now: Now) -> List<Meeting> {
  claim succeeds and loses_only(old diary, diary, @meetings)
  claim every id: Int { diary.pattern(id) == (old diary).pattern(id) }
  claim every it in @meetings {
    it.booking.is_setup() or not diary.on(it.date).has(it.booking)
  }

  var rushed = List<Meeting>()
  for meeting in reverse @meetings {
    if @take_out(edit diary, meeting, now) is some(next) { rushed.insert(0, next) }
  }

  rushed
}

// The bookings that would be rushed, unless early setups were kept for them.
pub fn SeriesRemoval.rushed(self, take diary: Diary, now: Now) -> List<Meeting> {
  @take_all_out(edit diary, now) catch _ { panic("keeping a setup is never refused") }
}

pub fn SeriesRemoval.carry_out(self, edit diary: Diary, now: Now) {
  claim if fails { identical(diary, old diary) }
  claim loses_only(old diary, diary, @meetings)
  claim if succeeds {
    every it in @meetings { not diary.on(it.date).has(it.booking) }
  }

  // Whichever cut it is, no real booking goes that starts before the open meeting.
  claim if (old diary).find(@cut.opened()) is some((from, own)) {
    every date: Date {
      every it in (old diary).on(date) {
        it.is_setup()
          or diary.on(date).has(it)
          or date > from
          or (date == from and it.slot.start >= own.slot.start)
      }
    }
  }

  // Whatever was listed, the real bookings that go are the first, and its series' on later days.
  claim if succeeds
      and @cut is :from_meeting(first_id)
      and (old diary).find(first_id) is some((from, first))
      and first.series is some(id) {
    every date: Date {
      every it in (old diary).on(date) {
        it.is_setup()
          or diary.on(date).has(it)
            != ((date == from and it == first) or (date > from and it.series == id))
      }
    }
  }

  // Whatever was listed, the real bookings that go are just the series' after its new last date.
  claim if succeeds and @cut is :after_date(id, last, _) {
    diary.pattern(id)?.last == last and every date: Date {
      every it in (old diary).on(date) {
        it.is_setup() or diary.on(date).has(it) != (date > last and it.series == id)
      }
    }
  }

  // Nobody comes to a meeting after the last date, and the series isn't lost altogether.
  claim if succeeds and @cut is :after_date(id, last, _) {
    every date: Date {
      date <= last or diary.on(date).all(it => it.series != id or it.is_setup())
    }
  }

  claim if succeeds and @cut is :after_date(id, _, _) {
    any date: Date { diary.on(date).any(it => it.is_in(id)) }
  }

  // No extension can bring back a date that had no meeting.
  claim if succeeds
      and @cut is :after_date(id, last, _)
      and (old diary).pattern(id) is some(was)
      and diary.pattern(id) is some(kept) {
    every date: Date {
      kept.falls_on(date)
        == (was.falls_on(date)
          and (date <= last or date > was.last or (old diary).on(date).any(it => it.is_in(id))))
    }
  }

  claim every id: Int {
    (@cut is :after_date(shortened, _, _) and shortened == id)
      or diary.pattern(id) == (old diary).pattern(id)
  }

  if not @is_current(diary) or @in_doubt(diary, now) is not none { fail Outdated {} }

  // So what was listed is just the first meeting, and its series' on later days.
  prove if @cut is :from_meeting(first_id)
      and diary.find(first_id) is some((from, first))
      and first.series is some(id) {
    every date: Date {
      every booking in diary.on(date) {
        booking.is_setup()
          or @meetings.has(Meeting { date, booking })
            == ((date == from and booking == first) or (date > from and booking.series == id))
      }
    }
  }

  // Or else it's just the series' meetings after the new last date.
  prove if @cut is :after_date(id, last, _) {
    every date: Date {
      every booking in diary.on(date) {
        @meetings.has(Meeting { date, booking }) == (date > last and booking.is_in(id))
      }
    }
  }

  var changed = diary
  if @cut is :after_date(id, last, _) { changed.shorten_pattern(id, last) }
  if @take_all_out(edit changed, now) != @agreed { fail Outdated {} }
  diary = changed
}
