// Checks the diary against a plain model, which walks through the day and moves the walls and the
// furniture as it goes.
import ./alternatives { nearest }
import ./booking { Booking, Slot }
import ./diary { Diary }
import ./furniture { Layout, change_minutes }
import ./helpers { monday }
import ./removal { early_setup }
import ./sample { ash, elm_and_ash, great_hall, oak, oak_and_elm, offices }
import ./schedule
import ./setup { reset_minutes }

type Id = Int where 0 <= it < 12
type RoomNumber = Int where 0 <= it < 6
type Start = Int where 0 <= it <= 60
type Length = Int where 1 <= it <= 10
type Request { id: Id, room: RoomNumber, start: Start, length: Length, layout: Layout }
type Change = book(Request) | remove(Id)

// Every request is for a morning in the Great Hall, so that they get in each other's way.
fn Request.booking(self) -> Booking {
  start = 420 + @start * 5
  slot = Slot { room: offices().rooms()[@room], start, end: start + @length * 5 }
  Booking { id: @id, title: "", slot, people: 1, layout: @layout }
}

fn diary_after(requests: [Request]) -> Diary {
  var diary = Diary(offices())
  for request in requests {
    diary.book(monday, request.booking()) catch _ {}
  }

  diary
}

// Gives each booking's resetting time by its id, or none if the day can't be run.
fn walk_through(day: [Booking]) -> Map<Int, Int>? {
  var layouts = [Layout.theatre, :classroom, :boardroom]
  var is_open = [false, false]
  var free_at = [420, 420, 420]
  var resets = Map<Int, Int>()
  for booking in day.sorted_by(it => (it.slot.start, it.slot.room.first)) {
    room = booking.slot.room
    var minutes = 0
    for wall in 0..2 {
      (left, right) = (room.first <= wall <= room.last, room.first <= wall + 1 <= room.last)
      if (left or right) and is_open[wall] != (left and right) {
        is_open[wall] = left and right
        minutes += 10
      }
    }

    for part in room.first..=room.last {
      minutes += change_minutes(layouts[part], booking.layout)
      layouts[part] = booking.layout
    }

    for part in room.first..=room.last {
      if booking.slot.start - minutes < free_at[part] { return none }
      free_at[part] = booking.slot.end
    }

    resets[booking.id] = minutes
  }

  resets
}

test "the diary accepts just what the model can run, with the same resetting times" (
  changes: [Change; 40],
) {
  var diary = Diary(offices()), kept = List<Booking>()
  for change in changes {
    var wanted = kept
    match change {
      :book(request) => {
        booking = request.booking()
        wanted.retain(other => other.id != booking.id)
        wanted.push(booking)
        diary.book(monday, booking) catch _ {}
      }
      :remove(id) => {
        wanted.retain(other => other.id != id)
        diary.remove(monday, id) catch _ {}
      }
    }

    if walk_through(wanted) is not none { kept = wanted }
    expect diary.on(monday) == kept
    expect walk_through(kept)
      == Map.of(kept, it => (it.id, reset_minutes(diary.building, kept, it)))
  }
}

test "every offer can be run, and nothing nearer than the first can" (
  requests: [Request; 8],
  last: Request,
) {
  diary = diary_after(requests)

  // Only the Great Hall has microphones, and Elm has none of its own.
  wanted = Booking { ..last.booking(), id: 99, equipment: [:microphones] }
  offers = nearest(diary.building, diary.on(monday), wanted)
  expect offers.all(offer => walk_through(diary.on(monday) + [offer]) is not none)

  best = (offers[0].slot.start - wanted.slot.start).abs()
  for room in [great_hall, oak_and_elm, elm_and_ash, oak, ash] {
    for start in 420..=1200 by 5 {
      if (start - wanted.slot.start).abs() >= best { continue }
      nearer = Booking { ..wanted, slot: Slot { room, start, end: start + wanted.slot.length() } }
      expect walk_through(diary.on(monday) + [nearer]) is none
    }
  }
}

test "any booking can be cut down to an early setup, and no resetting time changes" (
  requests: [Request; 12],
) {
  var diary = diary_after(requests)
  day: List<Booking> = diary.on(monday)
  for booking in day {
    diary.book(monday, early_setup(booking, booking))
    expect walk_through(diary.on(monday)) == walk_through(day)
  }
}

test "a room is shaded just when another holds one of its parts" (
  requests: [Request; 12],
  number: RoomNumber,
) {
  diary = diary_after(requests)
  (day, room) = (diary.on(monday), offices().rooms()[number])
  resets = walk_through(day) else panic("a diary's day can be run")
  shades = schedule.shades(schedule.entries(diary.building, day), room)
  neighbors = day.filter(it => it.slot.room != room and it.slot.room.shares_floor(room))
  for minute in 420..800 by 5 {
    is_held = neighbors.any(it => it.slot.start - resets[it.id] <= minute < it.slot.end)
    expect shades.any(it => it.start <= minute < it.end) == is_held
  }
}
