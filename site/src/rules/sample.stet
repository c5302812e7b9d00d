// The building and the day that a first visit starts with.
import time { Date }
import ./booking { Booking, HeadCount, Slot }
import ./diary { Diary }
import ./building { Building, Hall, Part, Room, Seats }
import ./furniture { Equipment, Layout }

pub const great_hall = Room { hall: 1, first: 0, last: 2 }
pub const oak_and_elm = Room { hall: 1, first: 0, last: 1 }
pub const elm_and_ash = Room { hall: 1, first: 1, last: 2 }
pub const oak = Room { hall: 1, first: 0, last: 0 }
pub const elm = Room { hall: 1, first: 1, last: 1 }
pub const ash = Room { hall: 1, first: 2, last: 2 }
pub const garden_suite = Room { hall: 2, first: 0, last: 1 }
pub const fern = Room { hall: 2, first: 0, last: 0 }
pub const ivy = Room { hall: 2, first: 1, last: 1 }
pub const library = Room { hall: 3, first: 0, last: 0 }

// `seats` is in the order of the layouts: theatre, classroom, cabaret, boardroom and U-shape.
fn part(name: Str, seats: [Seats], usual: Layout, equipment: [Equipment]) -> Part {
  Part { name, seats: Map.of(Layout.all, layout => (layout, seats[Int(layout)])), equipment, usual }
}

pub fn offices() -> Building {
  great_parts: List<Part> = [
    part("Oak", [50, 24, 30, 16, 14], :theatre, [:screen, :microphones, :video]),
    part("Elm", [40, 18, 24, 14, 12], :classroom, [:screen, :whiteboard]),
    part("Ash", [40, 18, 24, 14, 12], :boardroom, [:screen, :microphones, :whiteboard]),
  ]
  garden_parts: List<Part> = [
    part("Fern", [24, 12, 18, 12, 10], :boardroom, [:screen, :video]),
    part("Ivy", [20, 10, 12, 10, 8], :u_shape, [:whiteboard]),
  ]
  library_part = part("Library", [0, 0, 0, 8, 0], :boardroom, [:screen, :video, :whiteboard])

  Building {
    halls: [
      Hall { id: 1, name: "Great Hall", parts: great_parts },
      Hall { id: 2, name: "Garden Suite", parts: garden_parts },
      Hall { id: 3, name: "Library", parts: [library_part] },
    ],
  }
}

fn slot(room: Room, hour: Int, minute: Int, length: Int) -> Slot {
  start = hour * 60 + minute
  Slot { room, start, end: start + length }
}

pub fn busy_day(date: Date) -> Diary {
  rows: List<(Text, Slot, HeadCount, Layout, List<Equipment>)> = [
    ("All-hands", slot(great_hall, 9, 0, 90), 120, :theatre, [:screen, :microphones]),
    ("Induction", slot(oak, 11, 0, 90), 20, :classroom, [:screen]),
    ("Budget review", slot(ash, 11, 15, 105), 12, :boardroom, []),
    ("Design workshop", slot(oak_and_elm, 13, 30, 120), 48, :cabaret, [:whiteboard]),
    ("Awards dinner", slot(great_hall, 18, 0, 150), 72, :cabaret, [:microphones]),
    ("Client call", slot(fern, 9, 30, 90), 8, :boardroom, [:video]),
    ("Lunch talk", slot(garden_suite, 12, 30, 90), 40, :theatre, [:screen]),
    ("First aid course", slot(ivy, 15, 0, 120), 10, :classroom, []),
    ("Interviews", slot(library, 14, 0, 150), 4, :boardroom, []),
  ]

  var diary = Diary(offices())
  for index, (title, when, people, layout, equipment) in rows {
    booking = Booking { id: index + 1, title, slot: when, people, layout, equipment }
    diary.book(date, booking) catch _ { panic("the sample day breaks the rules") }
  }

  diary
}
