import ./booking { Booking, HeadCount, Minute, Slot }
import ./building { Room }
import ./furniture { Layout }

// Tests write half past nine as 930.
pub fn at(time: Int) -> Minute { time / 100 * 60 + time % 100 }

pub fn slot(room: Room, start: Int, end: Int) -> Slot {
  Slot { room, start: at(start), end: at(end) }
}

pub fn meeting(
  id: Int,
  room: Room,
  start: Int,
  end: Int,
  layout: Layout,
  people: HeadCount = 6,
) -> Booking {
  Booking { id, title: "Meeting {id}", slot: slot(room, start, end), people, layout }
}
