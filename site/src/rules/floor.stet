// How a hall stands at one minute of the day. A reset counts as done from the moment it starts.
import ./booking { closing, opening }
import ./building { Hall, Room }
import ./furniture { Layout }
import ./schedule { Entry }
import ./setup { Job }

// The parts between two closed walls, and the booking that holds them, if any does.
pub data Space { room: Room, layout: Layout, holder: Entry? }

// `day` has to be in the order that `schedule.entries` gives.
pub fn spaces(hall: Hall, day: [Entry], minute: Int) -> List<Space> {
  begun = day.filter(it => it.booking.slot.room.hall == hall.id and it.reset_start <= minute)
  var found = List<Space>(), first = 0
  for last, part in hall.parts {
    if is_open(begun, last) { continue }
    latest: read Entry? = begun.last_where(it => it.booking.slot.room.covers(hall.id, last))
    found.push(Space {
      room: Room { hall: hall.id, first, last },
      layout: latest?.booking.layout else part.usual,
      holder: if latest is some(entry) and minute < entry.booking.slot.end { entry } else { none },
    })

    first = last + 1
  }

  found
}

fn is_open(begun: [Entry], wall: Int) -> Bool {
  rooms = begun.map(it => it.booking.slot.room)
  latest = rooms.last_where(room => room.first - 1 <= wall <= room.last) else return false
  latest.first <= wall < latest.last
}

spec fn Space.needs(self, hall: Hall, job: Job) -> Bool {
  match job {
    :open_wall(_) => false
    :close_wall(wall) => @room.first <= wall < @room.last
    :rearrange(part, from, to) => @room.first <= part <= @room.last
      and from == @layout
      and from != to
      and hall.parts.get(part)?.usual == to
  }
}

// Nobody is still to use the hall, and the caretaker has no room left to get ready.
spec fn may_put_back(hall: Hall, day: [Entry], minute: Int) -> Bool {
  minute >= opening and every entry in day {
    slot = entry.booking.slot
    slot.start <= minute and (slot.room.hall != hall.id or slot.end <= minute)
  }
}

// When putting the hall back begins.
pub fn closing_start(hall: Hall, day: [Entry]) -> Int {
  claim may_put_back(hall, day, result) and not may_put_back(hall, day, result - 1)

  slots = day.map(it => it.booking.slot)
  slots.map(it => if it.room.hall == hall.id { it.end } else { it.start }).max() else opening
}

// What's needed after the last booking, for the hall to start the next day as usual.
pub fn closing_jobs(hall: Hall, day: [Entry]) -> List<Job> {
  claim every job: Job {
    result.has(job) == any space in spaces(hall, day, closing) { space.needs(hall, job) }
  }

  spaces(hall, day, closing).flat_map(space => space.jobs_to_put_back(hall))
}

fn Space.jobs_to_put_back(self, hall: Hall) -> List<Job> {
  claim every job: Job { result.has(job) == @needs(hall, job) }

  var jobs = List<Job>()
  for wall in @room.first..@room.last { jobs.push(:close_wall(wall)) }
  for part in @room.first..=@room.last {
    usual = hall.parts[part].usual
    if @layout != usual { jobs.push(:rearrange(part, @layout, usual)) }
  }

  jobs
}
