// Which walls move, and that nobody's meeting suffers for it. It's stated without the helpers that
// work out a setup.
import time { Date }
import ./booking { Booking }
import ./diary { Diary }
import ./setup { jobs, reset_start }

// The wall is inside the booking's room.
spec fn spans(booking: Booking, hall: Int, wall: Int) -> Bool {
  room = booking.slot.room
  room.hall == hall and room.first <= wall and wall + 1 <= room.last
}

// The wall is at one end of the booking's room.
spec fn ends_at(booking: Booking, hall: Int, wall: Int) -> Bool {
  room = booking.slot.room
  room.hall == hall and (room.last == wall or room.first == wall + 1)
}

// Of two bookings that start together, the one nearer the hall's first part counts as earlier.
spec fn precedes(one: Booking, other: Booking) -> Bool {
  if one.slot.start != other.slot.start { return one.slot.start < other.slot.start }
  one.slot.room.first < other.slot.room.first
}

// `earlier` needed the wall open, and no booking between the two needed it closed.
spec fn leaves_open(day: [Booking], earlier: Booking, booking: Booking, wall: Int) -> Bool {
  hall = booking.slot.room.hall
  spans(earlier, hall, wall) and precedes(earlier, booking) and every other in day {
    not (ends_at(other, hall, wall) and precedes(earlier, other) and precedes(other, booking))
  }
}

spec fn is_left_open(day: [Booking], booking: Booking, wall: Int) -> Bool {
  any earlier in day { leaves_open(day, earlier, booking, wall) }
}

pub proof fn just_the_wrong_walls_move(diary: Diary, date: Date, booking: Booking, wall: Int) {
  spec day = diary.on(date)
  spec hall = booking.slot.room.hall

  require day.has(booking)

  claim jobs(diary.building, day, booking).has(:open_wall(wall))
    == (spans(booking, hall, wall) and not is_left_open(day, booking, wall))
  claim jobs(diary.building, day, booking).has(:close_wall(wall))
    == (ends_at(booking, hall, wall) and is_left_open(day, booking, wall))
}

// A reset holds only its own room, yet the people on the far side of a wall aren't disturbed.
pub proof fn no_wall_moves_beside_a_meeting(
  diary: Diary,
  date: Date,
  mover: Booking,
  meeting: Booking,
  wall: Int,
) {
  spec day = diary.on(date)
  spec hall = mover.slot.room.hall
  spec work = jobs(diary.building, day, mover)

  require day.has(mover) and day.has(meeting)
  require work.has(:open_wall(wall)) or work.has(:close_wall(wall))
  require spans(meeting, hall, wall) or ends_at(meeting, hall, wall)

  claim meeting.slot.end <= reset_start(diary.building, day, mover)
    or mover.slot.start <= meeting.slot.start
}

// Nobody meets in a room that's open to the next one.
pub proof fn an_opened_wall_is_closed_in_time(
  diary: Diary,
  date: Date,
  opener: Booking,
  meeting: Booking,
  wall: Int,
) {
  spec day = diary.on(date)
  spec hall = meeting.slot.room.hall

  require day.has(opener) and spans(opener, hall, wall)
  require day.has(meeting) and ends_at(meeting, hall, wall)
  require opener.slot.start < meeting.slot.start

  claim any closer in day {
    closer.slot.room.hall == hall
      and jobs(diary.building, day, closer).has(:close_wall(wall))
      and opener.slot.end <= reset_start(diary.building, day, closer)
      and closer.slot.start <= meeting.slot.start
  }

  decreases meeting.slot.start * 5 + meeting.slot.room.first

  // The first booking since the opener to need the wall closed is the one that closes it.
  spec sooner = day.first_where(it => {
    ends_at(it, hall, wall) and precedes(opener, it) and precedes(it, meeting)
  })

  if sooner is some(other) {
    an_opened_wall_is_closed_in_time(diary, date, opener, other, wall)
  } else {
    just_the_wrong_walls_move(diary, date, meeting, wall)
    prove jobs(diary.building, day, meeting).has(:close_wall(wall))
    prove opener.slot.end <= reset_start(diary.building, day, meeting)
  }
}

// Nobody meets with a wall across their room: it's opened, and not closed again until they've left.
pub proof fn a_combined_room_is_open_throughout(
  diary: Diary,
  date: Date,
  meeting: Booking,
  wall: Int,
) {
  spec day = diary.on(date)
  spec hall = meeting.slot.room.hall

  require day.has(meeting) and spans(meeting, hall, wall)

  claim any opener in day {
    opener.slot.room.hall == hall
      and jobs(diary.building, day, opener).has(:open_wall(wall))
      and opener.slot.start <= meeting.slot.start
      and every closer in day {
        if closer.slot.room.hall == hall
            and jobs(diary.building, day, closer).has(:close_wall(wall)) {
          closer.slot.end <= reset_start(diary.building, day, opener)
            or meeting.slot.end <= reset_start(diary.building, day, closer)
        }
      }
  }

  decreases meeting.slot.start

  just_the_wrong_walls_move(diary, date, meeting, wall)
  prove every closer in day {
    if closer.slot.room.hall == hall and jobs(diary.building, day, closer).has(:close_wall(wall)) {
      ends_at(closer, hall, wall)
        and (closer.slot.end <= reset_start(diary.building, day, meeting)
          or meeting.slot.end <= reset_start(diary.building, day, closer))
    }
  }

  if day.first_where(it => leaves_open(day, it, meeting, wall)) is some(earlier) {
    prove earlier.slot.start < meeting.slot.start
    a_combined_room_is_open_throughout(diary, date, earlier, wall)
  } else {
    prove jobs(diary.building, day, meeting).has(:open_wall(wall))
  }
}
