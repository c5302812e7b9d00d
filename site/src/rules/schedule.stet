// A day as the page shows it: each booking with its setup, and when each room is out of use.
import ./booking { Booking }
import ./building { Building, Room }
import ./setup { Job }

pub data Entry { booking: Booking, jobs: List<Job>, reset_start: Int }

// A time when a room can't be used, because these `rooms` have some of its floor.
pub data Shade { start: Int, end: Int, rooms: List<Room> }

pub fn Entry.reset_minutes(self) -> Int { @booking.slot.start - @reset_start }

pub fn Entry.shades(self, room: Room) -> Bool {
  @booking.slot.room != room and @booking.slot.room.shares_floor(room)
}

pub fn entry_for(building: Building, day: [Booking], booking: Booking) -> Entry {
  claim result.booking == booking and result.jobs == setup.jobs(building, day, booking)
  claim result.reset_start == booking.slot.start - setup.reset_minutes(building, day, booking)
  claim result.reset_minutes() == result.jobs.sum(job => job.minutes())

  jobs = setup.jobs(building, day, booking)
  Entry { booking, jobs, reset_start: setup.reset_start(building, day, booking) }
}

// They're in the order that their resetting starts.
pub fn entries(building: Building, day: [Booking]) -> List<Entry> {
  claim is_permutation(result, day.map(booking => entry_for(building, day, booking)))
  claim every i in 1..result.size { result[i - 1].reset_start <= result[i].reset_start }

  day.map(booking => entry_for(building, day, booking)).sorted_by(entry => entry.reset_start)
}

// Times that overlap are joined into one shade. `day` has to be in the order that `entries` gives.
pub fn shades(day: [Entry], room: Room) -> List<Shade> {
  var found = List<Shade>()
  for entry in day {
    if not entry.shades(room) { continue }
    slot = entry.booking.slot
    if edit found.last() is some(last) and entry.reset_start < last.end {
      last.end = max(last.end, slot.end)
      if not last.rooms.has(slot.room) { last.rooms.push(slot.room) }
    } else {
      found.push(Shade { start: entry.reset_start, end: slot.end, rooms: [slot.room] })
    }
  }

  found
}

// The other rooms that are being reset during this entry's resetting.
pub fn rooms_reset_with(day: [Entry], entry: Entry) -> List<Room> {
  day.filter_map(other => {
    from = max(entry.reset_start, other.reset_start)
    until = min(entry.booking.slot.start, other.booking.slot.start)
    if other != entry and from < until { some(other.booking.slot.room) } else { none }
  })
}
