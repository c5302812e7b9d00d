// A caretaker does just what the setup list says, when it says so. He knows nothing of how it was
// worked out, and only sees whether each group finds its room as it asked for it.
import ./booking { Booking, Minute }
import ./building { Hall, Room }
import ./day { in_hall }
import ./floor { closing_jobs, spaces }
import ./furniture { Layout, change_minutes }
import ./generated { BookingPlan, Site }
import ./helpers { monday }
import ./now { Now }
import ./schedule { Entry, entries, rooms_reset_with }
import ./setup { Job, jobs }
import ./wording { describe_warnings }

// `is_open` is for the wall after each part. The last is an outside wall.
type Floor { layouts: List<Layout>, is_open: List<Bool> }

fn Floor.new(hall: Hall) -> Floor {
  Floor { layouts: hall.parts.map(part => part.usual), is_open: hall.parts.map(_ => false) }
}

// Gives the minutes that it took. No job may be needless, or describe the floor wrongly.
fn Floor.work(edit self, job: Job) -> Int {
  match job {
    :open_wall(wall) | :close_wall(wall) => {
      expect wall < @is_open.size - 1 and @is_open[wall] == (job is :close_wall(_))
      @is_open[wall] = not @is_open[wall]
      10
    }
    :rearrange(part, from, to) => {
      expect @layouts[part] == from and from != to
      @layouts[part] = to
      change_minutes(from, to)
    }
  }
}

// He does as he's told, whatever he finds.
fn Floor.obey(edit self, job: Job) {
  match job {
    :open_wall(wall) | :close_wall(wall) => @is_open[wall] = job is :open_wall(_)
    :rearrange(part, _, to) => @layouts[part] = to
  }
}

// Whether the walls make just this room, and all of it is in this layout.
fn Floor.has(self, room: Room, layout: Layout) -> Bool {
  is_shut_off = (room.first == 0 or not @is_open[room.first - 1]) and not @is_open[room.last]
  is_shut_off
    and @is_open[room.first..room.last].all(it => it)
    and @layouts[room.first..room.last + 1].all(it => it == layout)
}

// What he'd have to do to this floor for the booking, if he had no list.
fn Floor.jobs_for(self, booking: Booking) -> List<Job> {
  room = booking.slot.room
  var needed = List<Job>()
  for wall in max(room.first - 1, 0)..=room.last {
    is_inside = room.first <= wall < room.last
    if @is_open[wall] == is_inside { continue }
    needed.push(if is_inside { :open_wall(wall) } else { :close_wall(wall) })
  }

  for part in room.first..=room.last {
    if @layouts[part] == booking.layout { continue }
    needed.push(:rearrange(part, @layouts[part], booking.layout))
  }

  needed
}

fn check_plan(hall: Hall, list: [Entry], minute: Int, real: Floor) {
  // The plan walls off a room as soon as its reset starts, even if that wall is a neighbor's job.
  var drawn = copy real
  for entry in list {
    slot = entry.booking.slot
    if slot.room.hall == hall.id and entry.reset_start <= minute < slot.start {
      drawn.is_open[slot.room.last] = false
      if slot.room.first > 0 { drawn.is_open[slot.room.first - 1] = false }
    }
  }

  plan = spaces(hall, list, minute)
  expect plan.all(space => drawn.has(space.room, space.layout))
  for part in 0..hall.parts.size {
    found = plan.filter(space => space.room.covers(hall.id, part))
    holders = list.filter(it => {
      slot = it.booking.slot
      slot.room.covers(hall.id, part) and it.reset_start <= minute < slot.end
    })

    expect found.size == 1 and found.filter_map(space => space.holder) == holders
  }
}

test "by the list, each room is ready in time, as the plan shows, and is put back at night" (
  site: Site,
  plans: [BookingPlan; 24],
) {
  diary = site.diary_after(plans)
  list = entries(diary.building, diary.on(monday))
  for hall in diary.building.halls {
    var real = Floor(hall)
    bookings: List<Booking> = diary.on(monday).filter(it => it.slot.room.hall == hall.id)
    for minute in 420..=1260 by 5 {
      for entry in list {
        if entry.booking.slot.room.hall != hall.id or entry.reset_start != minute { continue }
        var done_at: Int = minute
        for job in entry.jobs { done_at += real.work(job) }
        expect done_at == entry.booking.slot.start
      }

      for it in bookings {
        if it.slot.start <= minute < it.slot.end { expect real.has(it.slot.room, it.layout) }
      }

      check_plan(hall, list, minute, real)
    }

    for job in closing_jobs(hall, list) { _ = real.work(job) }
    expect real == Floor(hall)
  }
}

test "the list asks for a helper just when there's work in two rooms in the same minute" (
  site: Site,
  plans: [BookingPlan; 24],
) {
  diary = site.diary_after(plans)
  list = entries(diary.building, diary.on(monday))
  for entry in list {
    var elsewhere = Map<Int, Room>()
    for minute in entry.reset_start..entry.booking.slot.start {
      for other in list {
        slot = other.booking.slot
        if other.reset_start <= minute < slot.start { elsewhere[other.booking.id] = slot.room }
      }
    }

    elsewhere.retain((id, _) => id != entry.booking.id)
    expect rooms_reset_with(list, entry) == elsewhere.values()
  }
}

test "once he may have put a hall back, its next booking has the right jobs, or else a warning" (
  site: Site,
  plans: [BookingPlan; 8],
  asked: BookingPlan,
) {
  (before, wanted) = (site.diary_after(plans), site.booking(asked))
  hall = before.building.hall(wanted.slot.room.hall) else panic("it's one of the site's")
  free_from = in_hall(before.on(monday), hall.id).map(it => it.slot.end).max() else 420
  now = Now { date: monday, minute: free_from + each(-1, 0, 150) }

  // If the day has its id, it's a booking that has been moved.
  booking = Booking { ..wanted, slot: wanted.slot.moved_to(free_from + 120) }
  var after = copy before
  after.move_to(monday, booking, now) catch _ { return }

  var real = Floor(hall)
  needed = real.jobs_for(booking)
  is_misled = free_from <= now.minute < booking.slot.end
    and jobs(after.building, after.on(monday), booking) != needed

  var minutes = 0
  for job in needed { minutes += real.work(job) }
  expect real.has(booking.slot.room, booking.layout)

  warning = "{hall.name} may have been put back. If so, “{booking.title}” needs {minutes} minutes of resetting."
  expect describe_warnings(before, after, now).filter(it => it.contains("put back"))
    == [warning].filter(_ => is_misled)
}

test "if a booking moves once it's set out, every group still finds its room, or there's a warning" (
  site: Site,
  plans: [BookingPlan; 24],
  start: Minute,
) {
  before = site.diary_after(plans)
  old_list = entries(before.building, before.on(monday))
  for set_out in old_list.filter(it => not it.jobs.is_empty()) {
    (was, now) = (set_out.booking, Now { date: monday, minute: set_out.reset_start })
    var after = copy before
    after.move_to(monday, Booking { ..was, slot: was.slot.moved_to(start) }, now) catch _ {
      continue
    }

    if not describe_warnings(before, after, now).is_empty() { continue }

    // He's handed the new list just after he has begun on that room.
    new_list = entries(after.building, after.on(monday))
    followed = old_list.filter(it => it.reset_start <= now.minute)
      + new_list.filter(it => it.reset_start > now.minute)
    hall = after.building.hall(was.slot.room.hall) else panic("it's one of the site's")
    for it in in_hall(after.on(monday), hall.id).filter(it => it.slot.start > now.minute) {
      var real = Floor(hall)
      for entry in followed {
        if entry.booking.slot.room.hall != hall.id or entry.reset_start > it.slot.start { continue }
        for job in entry.jobs { real.obey(job) }
      }

      expect real.has(it.slot.room, it.layout)
    }
  }
}
