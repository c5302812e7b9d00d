// What a change to today asks of the caretaker that it's too late for. It's accepted all the same,
// so that the past can be put right.
import ./booking { Booking }
import ./diary { Diary }
import ./now { Now }
import ./schedule { Entry }
import ./setup { has_begun }

fn has_same_resetting(one: Entry, other: Entry) -> Bool {
  one.booking.slot.room == other.booking.slot.room
    and one.reset_start == other.reset_start
    and one.jobs == other.jobs
}

// The unfinished bookings that have new or different resetting, which should have begun already.
// `before` and `after` are today on either side of the change.
pub fn newly_overdue(before: [Entry], after: [Entry], minute: Int) -> List<Entry> {
  claim every entry in result {
    after.has(entry) and not before.has(entry) and entry.reset_start < minute
  }

  // No group comes to rely on a job in the past that the caretaker wasn't given, without a warning.
  claim every entry in after {
    if entry.reset_start < minute < entry.booking.slot.end and not result.has(entry) {
      every job in entry.jobs {
        any was in before {
          was.booking.slot.room == entry.booking.slot.room
            and was.reset_start == entry.reset_start
            and was.jobs.has(job)
        }
      }
    }
  }

  after.filter(entry => {
    not entry.jobs.is_empty()
      and entry.reset_start < minute < entry.booking.slot.end
      and not before.any(
        was => was.booking.id == entry.booking.id and has_same_resetting(was, entry)
      )
  })
}

// The bookings, as they were, whose resetting had begun and whose room, day or layout has changed.
pub fn abandoned(before: Diary, after: Diary, now: Now) -> List<Booking> {
  today = before.on(now.date)
  today.filter(was => {
    if after.on(now.date).has(was) { return false }
    (date, booking) = after.find(was.id) else return false
    (date != now.date or booking.slot.room != was.slot.room or booking.layout != was.layout)
      and has_begun(before.building, today, was, now.minute)
  })
}
