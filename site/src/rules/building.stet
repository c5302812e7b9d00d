// A building has halls, and a hall is a row of parts with a folding wall between each two. Any run
// of neighboring parts is a room that can be booked. An ordinary room is a hall with one part.
import ./furniture { Equipment, Layout }

// A hall of five parts already has fifteen rows on the board.
pub const max_parts = 5

pub type Seats = Int where 0 <= it <= 9999, "Give a number of seats from 0 to 9999."
pub type PartIndex = Int where 0 <= it < max_parts

// `usual` is the layout that the part is in each morning.
pub data Part { name: Text, seats: Map<Layout, Seats>, equipment: List<Equipment>, usual: Layout }

pub data Hall { key id: Int, name: Text, parts: List<Part> } where 1 <= parts.size <= max_parts
pub data Building { halls: List<Hall> }

// The parts from `first` to `last` of the hall that has this id, including both.
pub data Room { hall: Int, first: PartIndex, last: PartIndex } where first <= last

pub fn Room.covers(self, hall: Int, part: Int) -> Bool { @hall == hall and @first <= part <= @last }

pub fn Room.shares_floor(self, other: Room) -> Bool {
  claim result == any part in @first..=@last { other.covers(@hall, part) }

  @hall == other.hall and @first <= other.last and other.first <= @last
}

pub fn Part.seats_in(self, layout: Layout) -> Seats { @seats.get(layout) else 0 }

// Every room that the hall's walls can make, from the largest to the smallest.
pub fn Hall.rooms(self) -> List<Room> {
  claim every room: Room {
    result.has(room) == (room.hall == @id and room.last < @parts.size)
  }

  var rooms = List<Room>()
  for width in reverse 1..=@parts.size {
    for first in 0..=@parts.size - width {
      rooms.push(Room { hall: @id, first, last: first + width - 1 })
    }
  }

  rooms
}

pub fn Building.rooms(self) -> List<Room> {
  claim every room: Room { @parts(room).is_empty() or result.has(room) }

  @halls.flat_map(hall => hall.rooms())
}

pub fn Building.hall(self, id: Int) -> read Hall? { @halls.first_where(hall => hall.id == id) }

// A room that the building doesn't have has no parts, and so seats nobody.
pub fn Building.parts(self, room: Room) -> [Part] {
  claim match @halls.first_where(hall => hall.id == room.hall) {
    some(hall) if room.last < hall.parts.size => result.size == room.last - room.first + 1
      and every part in room.first..=room.last {
        identical(result[part - room.first], hall.parts[part])
      }
    else => result.is_empty()
  }

  hall = @hall(room.hall) else return []
  if room.last >= hall.parts.size { return [] }
  hall.parts[room.first..room.last + 1]
}

// A combined room has the seats of all its parts, provided that each of them can take the layout.
pub fn Building.seats(self, room: Room, layout: Layout) -> Int {
  claim result == 0 or result == @parts(room).sum(part => part.seats_in(layout))
  claim (result > 0)
    == (not @parts(room).is_empty() and @parts(room).all(part => part.seats_in(layout) > 0))

  parts = @parts(room)
  if parts.any(part => part.seats_in(layout) == 0) { return 0 }
  parts.sum(part => part.seats_in(layout))
}

pub fn Building.has_equipment(self, room: Room, item: Equipment) -> Bool {
  @parts(room).any(part => part.equipment.has(item))
}

pub fn Building.name(self, room: Room) -> Text {
  parts = @parts(room)
  if @hall(room.hall) is some(hall) and hall.parts.size == parts.size { return hall.name }
  parts.map(part => part.name).join(" + ")
}

// Adds a hall, or changes the one that has its id.
pub fn Building.including(self, hall: Hall) -> Building {
  var halls = @halls
  if halls.find_where(it => it.id == hall.id) is some(at) {
    halls[at] = hall
  } else {
    halls.push(hall)
  }

  Building { halls }
}

pub fn Building.without(self, id: Int) -> Building {
  Building { halls: @halls.filter(it => it.id != id) }
}
