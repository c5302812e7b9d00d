// Checks the diary against a plain model, which walks through the day and moves the walls and the
// furniture as it goes. All that it shares with the rules is their table of minutes.
import ./alternatives { nearest }
import ./booking { Booking, Minute, Slot }
import ./building { Building, Hall, Room }
import ./diary { Diary }
import ./furniture { change_minutes }
import ./generated { Id, BookingPlan, Site }
import ./helpers {
  dawn, diary_with, long_hall, meeting, monday, tight_afternoon, tight_day, tuesday,
}
import ./now { Now }
import ./removal { setup_of }
import ./schedule
import ./setup { reset_minutes }

type Step = book(BookingPlan) | remove(Id)

pub fn every_room(building: Building) -> List<Room> {
  var rooms = List<Room>()
  for hall in building.halls {
    for last in 0..hall.parts.size {
      for first in 0..=last { rooms.push(Room { hall: hall.id, first, last }) }
    }
  }

  rooms
}

fn suits(hall: Hall, booking: Booking) -> Bool {
  room = booking.slot.room
  if room.last >= hall.parts.size { return false }
  var standing: Int = booking.people, missing = copy booking.equipment
  for part in hall.parts[room.first..room.last + 1] {
    seats = part.seats.get(booking.layout) else 0
    if seats == 0 { return false }
    standing -= seats
    missing.retain(item => not part.equipment.has(item))
  }

  standing <= 0 and missing.is_empty()
}

fn walk_through_hall(hall: Hall, bookings: [Booking]) -> Map<Int, Int>? {
  var layouts = hall.parts.map(part => part.usual)
  var is_open = List.filled(hall.parts.size - 1, false)
  var free_at = List.filled(hall.parts.size, 420)
  var resets = Map<Int, Int>()
  for booking in bookings.sorted_by(it => (it.slot.start, it.slot.room.first)) {
    if not suits(hall, booking) { return none }
    room = booking.slot.room
    var minutes = 0
    for wall in 0..is_open.size {
      (left, right) = (room.first <= wall <= room.last, room.first <= wall + 1 <= room.last)
      if (left or right) and is_open[wall] != (left and right) {
        is_open[wall] = left and right
        minutes += 10
      }
    }

    for part in room.first..=room.last {
      minutes += change_minutes(layouts[part], booking.layout)
      layouts[part] = booking.layout
    }

    for part in room.first..=room.last {
      if booking.slot.start - minutes < free_at[part] { return none }
      free_at[part] = booking.slot.end
    }

    resets[booking.id] = minutes
  }

  resets
}

// Gives each booking's resetting time by its id, or none if the day can't be run.
pub fn walk_through(building: Building, day: [Booking]) -> Map<Int, Int>? {
  var resets = Map<Int, Int>()
  for hall in building.halls {
    in_hall = try walk_through_hall(hall, day.filter(it => it.slot.room.hall == hall.id))
    for id, minutes in in_hall { resets[id] = minutes }
  }

  if resets.size == day.size { resets } else { none }
}

fn resets_by_id(building: Building, day: [Booking]) -> Map<Int, Int> {
  Map.of(day, it => (it.id, reset_minutes(building, day, it)))
}

test "the diary accepts just what the model can run, with the same resetting times" (
  site: Site,
  steps: [Step; 60],
) {
  building = site.building()
  var diary = Diary(building), kept = List<Booking>()
  for taken in steps {
    var wanted = kept
    match taken {
      :book(plan) => {
        booking = site.booking(plan)
        wanted.retain(other => other.id != booking.id)
        wanted.push(booking)
        diary.book(monday, booking) catch _ {}
      }
      :remove(id) => {
        wanted.retain(other => other.id != id)
        diary.remove(monday, id, dawn) catch _ {}
      }
    }

    if walk_through(building, wanted) is not none { kept = wanted }
    expect diary.on(monday) == kept
    expect walk_through(building, kept) == resets_by_id(building, kept)
  }
}

test "the model agrees on any three rooms of a five-part hall, even if two start together" {
  building = long_hall()
  rooms = every_room(building)
  earlier = [
    meeting(1, each(rooms), 1000, 1100, :cabaret),
    meeting(2, each(rooms), 1200, 1230, :theatre),
  ]
  for room in rooms {
    for start in [1130, 1200, 1300, 1500] {
      day = earlier[..] + [meeting(3, room, start, 1600, :boardroom)]
      var diary = Diary(building)
      diary.set_day(monday, day) catch _ {
        expect walk_through(building, day) is none
        continue
      }

      expect walk_through(building, day) == resets_by_id(building, day)
    }
  }
}

test "every offer can be run, and nothing nearer than the first can" (
  site: Site,
  plans: [BookingPlan; 16],
  last: BookingPlan,
) {
  diary = site.diary_after(plans)
  (building, day) = (diary.building, diary.on(monday))
  wanted = Booking { ..site.booking(last), id: 99 }
  offers = nearest(building, day, wanted)
  expect offers.all(offer => walk_through(building, day + [offer]) is not none)

  best = offers.first().map(it => (it.slot.start - wanted.slot.start).abs())
  for room in every_room(building) {
    for start in 420..=1260 - wanted.slot.length() by 5 {
      if best is some(distance) and (start - wanted.slot.start).abs() >= distance { continue }
      nearer = Booking { ..wanted, slot: Slot { room, start, end: start + wanted.slot.length() } }
      expect walk_through(building, day + [nearer]) is none
    }
  }
}

test "any booking can be cut down to a setup, and no resetting time changes" (
  site: Site,
  plans: [BookingPlan; 24],
  needed_by: Id?,
) {
  var diary = site.diary_after(plans)
  day: List<Booking> = diary.on(monday)
  for booking in day {
    diary.book(monday, setup_of(booking, needed_by))
    expect walk_through(diary.building, diary.on(monday)) == walk_through(diary.building, day)
  }
}

type Way = removed | moved | kept
type Place = Int where 0 <= it < 24

// A drawn day seldom has a booking that relies on another's setup, and this one has two.
fn tight_diary() -> Diary { diary_with(tight_day() + tight_afternoon()) }

test "however a booking leaves, just the setups that the model can spare go with it" (
  site: Site,
  plans: [BookingPlan; 24],
  links: [(Place, Place); 4],
  minute: Minute,
) {
  var diary = if each(true, false) { site.diary_after(plans) } else { tight_diary() }
  booked: List<Booking> = diary.on(monday)
  if booked.is_empty() { return }
  for (from, to) in links {
    diary.book(monday, setup_of(booked[from % booked.size], booked[to % booked.size].id))
  }

  (building, day, now) = (diary.building, diary.on(monday), Now { date: monday, minute })
  resets = walk_through(building, day) else panic("a diary's day can be run")
  for leaving in day.filter(it => not it.is_setup()) {
    others = day.filter(it => it != leaving)
    idle = others.filter(it => {
      :early_setup(id) = it.leftover else return false
      has_begun = resets[it.id] > 0 and it.slot.start - resets[it.id] <= minute
      not has_begun and not others.any(other => other.id == id and not other.is_setup())
    })

    for way in Way.all {
      var changed = copy diary
      match way {
        :removed => changed.remove(monday, leaving.id, now)
        :moved => changed.move_to(tuesday, leaving, now)
        :kept => changed.keep_setup(monday, leaving.id, none, now)
      } catch refusal {
        expect way != :kept
        expect refusal.date == tuesday or walk_through(building, others) is none
        continue
      }

      left = changed.on(monday)
      after = walk_through(building, left) else panic("a diary's day can be run")
      expect others.all(it => left.has(it) or idle.has(it))
      if way == :kept {
        expect after[leaving.id] == resets[leaving.id]
        expect others.all(it => it.is_setup() or after[it.id] == resets[it.id])
      } else {
        for stayed in idle.filter(it => left.has(it)) {
          expect walk_through(building, left.filter(it => it != stayed)) is none
        }
      }
    }
  }
}

test "a room is shaded just when another holds one of its parts" (
  site: Site,
  plans: [BookingPlan; 24],
) {
  diary = site.diary_after(plans)
  (building, day) = (diary.building, diary.on(monday))
  resets = walk_through(building, day) else panic("a diary's day can be run")
  entries = schedule.entries(building, day)
  for room in every_room(building) {
    shades = schedule.shades(entries, room)
    neighbors = day.filter(it => it.slot.room != room and it.slot.room.shares_floor(room))
    for minute in 420..=1260 by 5 {
      is_held = neighbors.any(it => it.slot.start - resets[it.id] <= minute < it.slot.end)
      expect shades.any(it => it.start <= minute < it.end) == is_held
    }
  }
}
