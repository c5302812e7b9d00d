// Checks the diary against a plain model, which walks through the day and moves the walls and the
// furniture as it goes.
import ./booking { Booking, Slot }
import ./diary { Diary }
import ./furniture { Layout, change_minutes }
import ./helpers { monday }
import ./sample { offices }
import ./setup { reset_minutes }

type Id = Int where 0 <= it < 12
type RoomNumber = Int where 0 <= it < 6
type Start = Int where 0 <= it <= 60
type Length = Int where 1 <= it <= 10
type Change = book(Id, RoomNumber, Start, Length, Layout) | remove(Id)

// Gives each booking's resetting time by its id, or none if the day can't be run.
fn walk_through(day: [Booking]) -> Map<Int, Int>? {
  var layouts = [Layout.theatre, :classroom, :boardroom]
  var is_open = [false, false]
  var free_at = [420, 420, 420]
  var resets = Map<Int, Int>()
  for booking in day.sorted_by(it => (it.slot.start, it.slot.room.first)) {
    room = booking.slot.room
    var minutes = 0
    for wall in 0..2 {
      (left, right) = (room.first <= wall <= room.last, room.first <= wall + 1 <= room.last)
      if (left or right) and is_open[wall] != (left and right) {
        is_open[wall] = left and right
        minutes += 10
      }
    }

    for part in room.first..=room.last {
      minutes += change_minutes(layouts[part], booking.layout)
      layouts[part] = booking.layout
    }

    for part in room.first..=room.last {
      if booking.slot.start - minutes < free_at[part] { return none }
      free_at[part] = booking.slot.end
    }

    resets[booking.id] = minutes
  }

  resets
}

test "the diary accepts just what the model can run, with the same resetting times" (
  changes: [Change; 40],
) {
  rooms = offices().rooms()
  var diary = Diary(offices()), kept = List<Booking>()
  for change in changes {
    var wanted = kept
    match change {
      :book(id, number, start, length, layout) => {
        slot = Slot { room: rooms[number], start: 420 + start * 5, end: 420 + (start + length) * 5 }
        booking = Booking { id, title: "", slot, people: 1, layout }
        wanted.retain(other => other.id != id)
        wanted.push(booking)
        diary.book(monday, booking) catch _ {}
      }
      :remove(id) => {
        wanted.retain(other => other.id != id)
        diary.remove(monday, id) catch _ {}
      }
    }

    if walk_through(wanted) is not none { kept = wanted }
    expect diary.on(monday) == kept
    expect walk_through(kept)
      == Map.of(kept, it => (it.id, reset_minutes(diary.building, kept, it)))
  }
}
