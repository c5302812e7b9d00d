// Where a drag puts a booking.
import ./booking { Slot, closing, opening }
import ./building { Room }

// Drags go by quarter hours. The form is there for finer times.
const quarter = 15

// What the pointer has hold of: an empty row, a booking, or one of a booking's ends.
pub type Grip = row | body | start | end

fn nearest_quarter(minute: Int) -> Int { (minute + quarter / 2).floor_div(quarter) * quarter }

// The start of the board's quarter hour that's closest to containing this minute.
pub fn quarter_at(minute: Int) -> Int { minute.clamp(opening, closing - 1) / quarter * quarter }

fn drawn(room: Room, left: Int, right: Int) -> Slot {
  start = quarter_at(nearest_quarter(left))
  Slot { room, start, end: nearest_quarter(right).clamp(start + quarter, closing) }
}

// The pointer went down at the minute `from`, and is now at the minute `to`, in the row of `room`.
pub fn dragged(slot: Slot, grip: Grip, from: Int, to: Int, room: Room) -> Slot {
  // A hand that hardly moves sideways leaves a time such as 10:25 alone.
  shift = to - from
  is_steady = shift.abs() <= quarter / 2
  start = if is_steady { slot.start } else { nearest_quarter(slot.start + shift) }
  end = if is_steady { slot.end } else { nearest_quarter(slot.end + shift) }
  shortest = min(quarter, slot.length())

  match grip {
    :row => drawn(slot.room, min(from, to), max(from, to))
    :body => slot.moved_to(start).in_room(room)
    :start => Slot { ..slot, start: start.clamp(opening, slot.end - shortest) }
    :end => Slot { ..slot, end: end.clamp(slot.start + shortest, closing) }
  }
}
