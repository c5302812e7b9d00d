// Removing one of a series' meetings along with the later ones.
import ./day { find_fault }
import ./diary { Diary, Meeting }
import ./now { Now }
import ./removal { without_idle }
import ./series { Outdated }
import ./setup { has_begun }

// `meetings` are those that the page listed, from the one with the id `first`. `set_out` has the
// answers about today's rooms, by id, and `agreed` the bookings that early setups may be kept for.
pub data Ending {
  first: Int,
  meetings: List<Meeting>,
  set_out: Map<Int, Bool> = Map(),
  agreed: List<Meeting> = [],
}

pub fn this_and_later(diary: Diary, id: Int) -> List<Meeting> {
  (date, booking) = diary.find(id) else return []
  first = Meeting { date, booking }
  diary.meetings(booking.series else return []).filter(it => it == first or it.date > date)
}

// One of today's meetings whose resetting has begun, and that hasn't been asked about.
pub fn Ending.in_doubt(self, diary: Diary, now: Now) -> Meeting? {
  @meetings.first_where(it => {
    it.date == now.date
      and not @set_out.has(it.booking.id)
      and has_begun(diary.building, diary.on(it.date), it.booking, now.minute)
  })
}

fn Ending.is_set_out(self, id: Int) -> Bool { @set_out.get(id) == true }

// Gives the booking that the meeting had to leave an early setup for, if any.
fn Ending.take_out(self, edit diary: Diary, meeting: Meeting, now: Now) -> Meeting? {
  (date, id) = (meeting.date, meeting.booking.id)
  if not diary.on(date).has(meeting.booking) { return none }
  if @is_set_out(id) {
    diary.keep_setup(date, id, none, now)
    return none
  }

  // Two on one day may be able to go together, though this one couldn't go alone.
  others = diary.on(date)
    .filter(it => @is_set_out(it.id) or not @meetings.has(Meeting { date, booking: it }))
  left = without_idle(diary.building, diary.on(date), others, now.minute_on(date))
  if find_fault(diary.building, left) is none {
    diary.set_day(date, left)
    return none
  }

  diary.remove(date, id, now) catch refusal {
    :rushed(next, _) = refusal.fault else panic("a removal can only change resetting times")
    diary.keep_setup(date, id, next.id, now)
    return Meeting { date, booking: next }
  }

  none
}

// The latest goes first, so that no setup is kept for a meeting that's going too.
fn Ending.take_all_out(self, edit diary: Diary, now: Now) -> List<Meeting> {
  var rushed = List<Meeting>()
  for meeting in reverse @meetings {
    if @take_out(edit diary, meeting, now) is some(next) { rushed.insert(0, next) }
  }

  rushed
}

// The bookings that would be rushed, unless early setups were kept for them.
pub fn Ending.rushed(self, take diary: Diary, now: Now) -> List<Meeting> {
  @take_all_out(edit diary, now) catch _ { panic("keeping a setup is never refused") }
}

pub fn Ending.carry_out(self, edit diary: Diary, now: Now) {
  if this_and_later(diary, @first) != @meetings or @in_doubt(diary, now) is not none {
    fail Outdated {}
  }

  var changed = diary
  if @take_all_out(edit changed, now) != @agreed { fail Outdated {} }
  diary = changed
}
