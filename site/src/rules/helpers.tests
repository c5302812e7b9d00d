import time { Date }
import ./booking { Booking, HeadCount, Slot }
import ./building { Building, Hall, Room }
import ./diary { Diary }
import ./furniture { Layout }
import ./now { Now }
import ./sample { elm, oak, oak_and_elm, offices }

// Tests write half past nine as 930.
pub fn at(time: Int) -> Int { time / 100 * 60 + time % 100 }

pub fn slot(room: Room, start: Int, end: Int) -> Slot {
  Slot { room, start: at(start), end: at(end) }
}

pub fn meeting(
  id: Int,
  room: Room,
  start: Int,
  end: Int,
  layout: Layout,
  people: HeadCount = 6,
) -> Booking {
  Booking { id, title: "Meeting {id}", slot: slot(room, start, end), people, layout }
}

pub fn day_of(year: Int, month: Int, day: Int) -> Date {
  Date.of(year, month, day) else panic("there's no such date")
}

pub fn march(day: Int) -> Date { day_of(2027, 3, day) }

pub const monday = Date { year: 2027, month: 3, day: 1 }
pub const tuesday = Date { year: 2027, month: 3, day: 2 }
pub const dawn = Now { date: monday, minute: 6 * 60 }

// A diary with these bookings on one day, and no others.
pub fn diary_with(
  bookings: [Booking],
  date: Date = monday,
  building: Building = offices(),
) -> Diary {
  var diary = Diary(building)
  diary.set_day(date, bookings)
  diary
}

// Lunch has just the time to open the wall, so it relies on the Quiz leaving Oak in cabaret.
pub fn tight_day() -> List<Booking> {
  [
    Booking { ..meeting(1, oak, 900, 1000, :cabaret), title: "Quiz" },
    Booking { ..meeting(2, elm, 900, 1050, :cabaret), title: "Bingo" },
    Booking { ..meeting(3, oak_and_elm, 1100, 1200, :cabaret, people: 50), title: "Lunch" },
  ]
}

// Meeting 5 has just the time to open the wall, so it too relies on finding Oak in cabaret.
pub fn tight_afternoon() -> List<Booking> {
  [meeting(4, elm, 1300, 1450, :cabaret), meeting(5, oak_and_elm, 1500, 1600, :cabaret)]
}

// One hall of the largest size: Oak, Elm, Ash, Fern and Ivy.
pub fn long_hall() -> Building {
  parts = offices().halls[0].parts + offices().halls[1].parts
  Building { halls: [Hall { id: 1, name: "Long Hall", parts }] }
}
