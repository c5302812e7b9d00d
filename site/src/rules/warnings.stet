// The three things that a change to today is warned of: resetting that's overdue, a setup that's
// abandoned, and a hall that may have been put back. The change is accepted all the same, so that
// the past can be put right.
import ./booking { Booking }
import ./building { Building }
import ./diary { Diary }
import ./now { Now }
import ./schedule { Entry, entry_for }
import ./setup { has_begun, jobs }

fn has_same_resetting(one: Entry, other: Entry) -> Bool {
  one.booking.slot.room == other.booking.slot.room
    and one.reset_start == other.reset_start
    and one.jobs == other.jobs
}

pub fn is_new_early_setup(before: [Entry], entry: Entry) -> Bool {
  entry.booking.leftover is :early_setup(_)
    and not before.any(was => was.booking.id == entry.booking.id and was.booking.is_setup())
}

// The new early setups, and the unfinished bookings that have new or different resetting, if it
// should have begun already. `before` and `after` are today on either side of the change.
pub fn newly_overdue(before: [Entry], after: [Entry], minute: Int) -> List<Entry> {
  claim every entry in result {
    after.has(entry) and not before.has(entry) and entry.reset_start < minute
  }

  // No group comes to rely on a job in the past that the caretaker wasn't given, without a warning.
  claim every entry in after {
    if entry.reset_start < minute < entry.booking.slot.end and not result.has(entry) {
      every job in entry.jobs {
        any was in before {
          was.booking.slot.room == entry.booking.slot.room
            and was.reset_start == entry.reset_start
            and was.jobs.has(job)
        }
      }
    }
  }

  // An early setup is only made for a room that hasn't been set out, so whatever the list had
  // before, its jobs are still to do.
  claim every entry in after {
    if entry.booking.leftover is some(:early_setup(_))
        and before.all(was => was.booking.id != entry.booking.id or was.booking.leftover is none) {
      result.has(entry) == (entry.reset_start < minute and not entry.jobs.is_empty())
    }
  }

  after.filter(entry => {
    if entry.jobs.is_empty() or entry.reset_start >= minute { return false }
    if is_new_early_setup(before, entry) { return true }
    minute < entry.booking.slot.end
      and not before.any(
        was => was.booking.id == entry.booking.id and has_same_resetting(was, entry)
      )
  })
}

// Whether any booking that's in both versions of a day, but for the one with this id, has other
// jobs.
fn changes_other_jobs(building: Building, before: [Booking], after: [Booking], id: Int) -> Bool {
  before.any(was => {
    was.id != id
      and after.any(
        it => it.id == was.id and jobs(building, before, was) != jobs(building, after, it)
      )
  })
}

// The bookings, as they were, whose resetting had begun, and that now have another room, day or
// layout, or a time that changes another booking's jobs.
pub fn abandoned(before: Diary, after: Diary, now: Now) -> List<Booking> {
  today = before.on(now.date)
  today.filter(was => {
    if after.on(now.date).has(was) { return false }
    (date, booking) = after.find(was.id) else return false
    if not has_begun(before.building, today, was, now.minute) { return false }
    date != now.date
      or booking.slot.room != was.slot.room
      or booking.layout != was.layout
      or (booking.slot.start != was.slot.start
        and changes_other_jobs(before.building, today, after.on(now.date), was.id))
  })
}

// The unfinished bookings in halls whose day was over, if putting the hall back would change their
// jobs. Each has the jobs that it would then need.
pub fn if_put_back(
  building: Building,
  before: [Booking],
  after: [Booking],
  minute: Int,
) -> List<Entry> {
  spec remaining = after.filter(it => minute < it.slot.end)
  claim every entry in result {
    remaining.has(entry.booking) and entry.jobs == jobs(building, remaining, entry.booking)
  }

  claim every it in remaining {
    result.map(entry => entry.booking).has(it)
      == (jobs(building, remaining, it) != jobs(building, after, it) and every was in before {
        was.slot.room.hall != it.slot.room.hall or was.slot.end <= minute
      })
  }

  unfinished = after.filter(it => minute < it.slot.end)
  in_use = before.filter(it => minute < it.slot.end).map(it => it.slot.room.hall)
  misled = unfinished.filter(it => {
    not in_use.has(it.slot.room.hall)
      and jobs(building, unfinished, it) != jobs(building, after, it)
  })

  found = misled.map(it => entry_for(building, unfinished, it))
  prove found.map(entry => entry.booking) == misled
  found
}
