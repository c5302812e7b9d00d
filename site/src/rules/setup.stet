// What has to be done to a room before a booking. It's never stored: it's worked out from the
// day's bookings each time, so it can't be left over from a booking that has gone.
import ./booking { Booking, Slot }
import ./building { Building, max_parts }
import ./furniture { Layout, change_minutes, wall_minutes }

// Wall n is the one between parts n and n + 1 of a hall.
pub type Job =
  | open_wall(wall: Int)
  | close_wall(wall: Int)
  | rearrange(part: Int, from: Layout, to: Layout)

pub fn Job.minutes(self) -> Int {
  claim match self {
    :open_wall(_) | :close_wall(_) => result == 10
    :rearrange(_, from, to) =>
      result == change_minutes(from, to) and (from == to or 5 <= result <= 20)
  }

  match self {
    :open_wall(_) | :close_wall(_) => wall_minutes
    :rearrange(_, from, to) => change_minutes(from, to)
  }
}

// Whether `booking` comes before `slot`, and uses any of its hall's parts from `first` to `last`.
fn is_earlier_in(booking: Booking, slot: Slot, first: Int, last: Int) -> Bool {
  room = booking.slot.room
  is_there = room.hall == slot.room.hall and room.first <= last and first <= room.last
  is_there and booking.slot.is_before(slot)
}

fn latest_in(day: [Booking], slot: Slot, first: Int, last: Int) -> read Booking? {
  claim (result is none) == day.all(other => not is_earlier_in(other, slot, first, last))
  claim if result is some(latest) {
    day.has(latest) and is_earlier_in(latest, slot, first, last) and every other in day {
      not (is_earlier_in(other, slot, first, last) and latest.slot.is_before(other.slot))
    }
  }

  var found: Size? = none
  for at, booking in day {
    if not is_earlier_in(booking, slot, first, last) { continue }
    if found is some(best) and not day[best].slot.is_before(booking.slot) { continue }
    found = at
  }

  day[try found]
}

// The layout that a part has been left in by the time of `slot`.
pub fn layout_before(day: [Booking], slot: Slot, part: Int, usual: Layout) -> Layout {
  latest_in(day, slot, part, part)?.layout else usual
}

// Walls are closed each morning, and then stay as the latest booking on either side needed them.
fn is_open_before(day: [Booking], slot: Slot, wall: Int) -> Bool {
  latest = latest_in(day, slot, wall, wall + 1) else return false
  latest.slot.room.first <= wall < latest.slot.room.last
}

spec fn has_no_repeats(list: [Job]) -> Bool {
  every i in 0..list.size {
    every j in 0..i { list[i] != list[j] }
  }
}

// The walls inside a room have to be open, and those at its two ends closed.
spec fn is_wall_due(day: [Booking], slot: Slot, job: Job) -> Bool {
  room = slot.room
  match job {
    :open_wall(wall) => room.first <= wall < room.last and not is_open_before(day, slot, wall)
    :close_wall(wall) =>
      (wall == room.first - 1 or wall == room.last) and is_open_before(day, slot, wall)
    :rearrange(_, _, _) => false
  }
}

fn wall_jobs(day: [Booking], slot: Slot) -> List<Job> {
  claim every job in result { job is not :rearrange(_, _, _) }
  claim every job: Job { result.has(job) == is_wall_due(day, slot, job) }
  claim has_no_repeats(result)
  claim result.size <= max_parts + 1

  var jobs = List<Job>()
  for wall in slot.room.first - 1..=slot.room.last {
    // The list stays short, so working out a setup always returns.
    invariant jobs.size <= wall + 1

    // This is why no job repeats, and the search is slow without it.
    invariant every job in jobs {
      match job {
        :open_wall(done) | :close_wall(done) => done < wall
        :rearrange(_, _, _) => false
      }
    }

    is_inside = slot.room.first <= wall < slot.room.last
    is_open = is_open_before(day, slot, wall)
    if is_inside and not is_open { jobs.push(:open_wall(wall)) }
    if is_open and not is_inside { jobs.push(:close_wall(wall)) }
  }

  jobs
}

spec fn is_due(building: Building, day: [Booking], booking: Booking, job: Job) -> Bool {
  :rearrange(index, from, to) = job else return false
  part = building.parts(booking.slot.room).get(index - booking.slot.room.first) else return false
  from == layout_before(day, booking.slot, index, part.usual)
    and from != to
    and to == booking.layout
}

fn furniture_jobs(building: Building, day: [Booking], booking: Booking) -> List<Job> {
  claim every job: Job { result.has(job) == is_due(building, day, booking, job) }
  claim has_no_repeats(result)
  claim result.size <= max_parts

  var jobs = List<Job>()
  for offset, part in building.parts(booking.slot.room) {
    index = booking.slot.room.first + offset
    found = layout_before(day, booking.slot, index, part.usual)
    if found != booking.layout { jobs.push(:rearrange(index, found, booking.layout)) }
  }

  jobs
}

pub fn jobs(building: Building, day: [Booking], booking: Booking) -> List<Job> {
  claim has_no_repeats(result)

  wall_jobs(day, booking.slot) + furniture_jobs(building, day, booking)
}

// One person does the jobs in turn, and has the whole room for all of that time.
pub fn reset_minutes(building: Building, day: [Booking], booking: Booking) -> Int {
  claim result >= 0

  jobs(building, day, booking).sum(job => job.minutes())
}

// Whether the caretaker has been sent to the room by this minute.
pub fn has_begun(building: Building, day: [Booking], booking: Booking, minute: Int) -> Bool {
  spec minutes = reset_minutes(building, day, booking)
  claim result == (minutes > 0 and minute + minutes >= booking.slot.start)

  start = reset_start(building, day, booking)
  start < booking.slot.start and start <= minute
}

pub fn reset_start(building: Building, day: [Booking], booking: Booking) -> Int {
  claim never panics
  claim terminates

  booking.slot.start - reset_minutes(building, day, booking)
}

pub spec fn has_same_jobs(
  building: Building,
  day: [Booking],
  booking: Booking,
  other_day: [Booking],
  other: Booking,
) -> Bool {
  reset_start(building, day, booking) == reset_start(building, other_day, other)
    and every job: Job {
      jobs(building, day, booking).has(job) == jobs(building, other_day, other).has(job)
    }
}

spec fn are_alike(day: [Booking], other: [Booking]) -> Bool {
  day.size == other.size and every i in 0..day.size {
    day[i].slot.room == other[i].slot.room
      and day[i].slot.start == other[i].slot.start
      and day[i].layout == other[i].layout
  }
}

// Setups go only by the bookings' rooms, starts and layouts.
pub proof fn alike_days_have_the_same_jobs(
  building: Building,
  day: [Booking],
  other: [Booking],
  at: Int,
) {
  require are_alike(day, other) and 0 <= at < day.size
  require every i in 0..day.size {
    every j in 0..i { not day[i].slot.clashes_with(day[j].slot) }
  }

  claim has_same_jobs(building, day, day[at], other, other[at])

  prove every wall: Int {
    is_open_before(day, day[at].slot, wall) == is_open_before(other, other[at].slot, wall)
  }

  prove every part: Int {
    every usual: Layout {
      layout_before(day, day[at].slot, part, usual)
        == layout_before(other, other[at].slot, part, usual)
    }
  }

  prove every job: Job {
    jobs(building, day, day[at]).has(job) == jobs(building, other, other[at]).has(job)
  }

  prove is_permutation(jobs(building, day, day[at]), jobs(building, other, other[at]))
}

// Nor do they go by any other hall's bookings.
pub proof fn jobs_go_by_the_hall(
  building: Building,
  day: [Booking],
  other: [Booking],
  it: Booking,
) {
  require every booking: Booking {
    booking.slot.room.hall != it.slot.room.hall or day.has(booking) == other.has(booking)
  }

  require every i in 0..day.size {
    every j in 0..i { not day[i].slot.clashes_with(day[j].slot) }
  }

  claim reset_start(building, day, it) == reset_start(building, other, it)

  prove every wall: Int {
    is_open_before(day, it.slot, wall) == is_open_before(other, it.slot, wall)
  }

  prove every part: Int {
    every usual: Layout {
      layout_before(day, it.slot, part, usual) == layout_before(other, it.slot, part, usual)
    }
  }

  prove every job: Job {
    jobs(building, day, it).has(job) == jobs(building, other, it).has(job)
  }

  prove is_permutation(jobs(building, day, it), jobs(building, other, it))
}
