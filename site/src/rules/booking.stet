// A booking, and the times of day that it can have.
import ./building { Room }
import ./furniture { Equipment, Layout }

// Times are in minutes since midnight. Bookings and their resetting are within these hours.
pub const opening = 7 * 60
pub const closing = 21 * 60
pub const step = 5

pub type Minute = Int where opening <= it <= closing and it % step == 0
pub type HeadCount = Int where it >= 1, "Give a head count of 1 or more."

pub data Slot { room: Room, start: Minute, end: Minute } where start < end

// A setup is what's left of a removed booking whose room is still set out. An early one has the id
// of the booking that it's for.
pub type Leftover = early_setup(booking: Int) | kept_setup

// A real meeting has no `leftover`. Nobody comes to a setup, but its head count is 1, so that its
// room only has to take the layout. A meeting that repeats has the id of its `series`.
pub data Booking {
  key id: Int,
  title: Text,
  slot: Slot,
  people: HeadCount,
  layout: Layout,
  equipment: List<Equipment> = [],
  leftover: Leftover? = none,
  series: Int? = none,
}

pub fn Booking.is_setup(self) -> Bool { @leftover is not none }

pub fn Booking.is_in(self, series: Int) -> Bool { @series == series and not @is_setup() }

pub fn Booking.is_for(self, other: Booking) -> Bool {
  @leftover == :early_setup(other.id) and not other.is_setup()
}

pub fn Slot.length(self) -> Int { @end - @start }

// The hour that starts nearest to `start` and is within the day.
pub fn Slot.hour_from(room: Room, start: Int) -> Slot {
  Slot { room, start: opening, end: opening + 60 }.moved_to(start)
}

// It keeps its length, and stops at either end of the day.
pub fn Slot.moved_to(self, start: Int) -> Slot {
  claim result.length() == @length()

  within_day = (start / step * step).clamp(opening, closing - @length())
  Slot { room: @room, start: within_day, end: within_day + @length() }
}

pub fn Slot.in_room(self, room: Room) -> Slot { Slot { ..self, room } }

pub fn Slot.clashes_with(self, other: Slot) -> Bool {
  @room.shares_floor(other.room) and @start < other.end and other.start < @end
}

// Of two bookings that start together on either side of a wall, one has to be the one that closes
// it. That's the one nearer the hall's first part.
pub fn Slot.is_before(self, other: Slot) -> Bool {
  @start < other.start or (@start == other.start and @room.first < other.room.first)
}

pub fn clock(minute: Int) -> Text { "{(minute / 60).zero_pad(2)}:{(minute % 60).zero_pad(2)}" }

pub fn Slot.times(self) -> Text { "{clock(@start)}–{clock(@end)}" }
