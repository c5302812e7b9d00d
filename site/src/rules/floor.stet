// How a hall stands at one minute of the day. A reset counts as done from the moment it starts.
import ./booking { closing }
import ./building { Hall, Room }
import ./furniture { Layout }
import ./schedule { Entry }
import ./setup { Job }

// The parts between two closed walls, and the booking that holds them, if any does.
pub data Space { room: Room, layout: Layout, holder: Entry? }

// `day` has to be in the order that `schedule.entries` gives.
pub fn spaces(hall: Hall, day: [Entry], minute: Int) -> List<Space> {
  begun = day.filter(it => it.booking.slot.room.hall == hall.id and it.reset_start <= minute)
  var found = List<Space>(), first = 0
  for last, part in hall.parts {
    if is_open(begun, last) { continue }
    latest: read Entry? = begun.last_where(it => it.booking.slot.room.covers(hall.id, last))
    found.push(Space {
      room: Room { hall: hall.id, first, last },
      layout: latest?.booking.layout else part.usual,
      holder: if latest is some(entry) and minute < entry.booking.slot.end { entry } else { none },
    })

    first = last + 1
  }

  found
}

fn is_open(begun: [Entry], wall: Int) -> Bool {
  rooms = begun.map(it => it.booking.slot.room)
  latest = rooms.last_where(room => room.first - 1 <= wall <= room.last) else return false
  latest.first <= wall < latest.last
}

// What's needed after the last booking, for the hall to start the next day as usual.
pub fn closing_jobs(hall: Hall, day: [Entry]) -> List<Job> {
  var jobs = List<Job>()
  for space in spaces(hall, day, closing) {
    for wall in space.room.first..space.room.last { jobs.push(:close_wall(wall)) }
    for part in space.room.first..=space.room.last {
      usual = hall.parts[part].usual
      if space.layout != usual { jobs.push(:rearrange(part, space.layout, usual)) }
    }
  }

  jobs
}
