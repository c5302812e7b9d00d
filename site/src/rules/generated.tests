// Buildings and bookings for generated tests. They're drawn from few values, so that bookings often
// get in each other's way.
import ./booking { Booking, Slot }
import ./building { Building, Hall, Part, Room, Seats }
import ./diary { Diary }
import ./furniture { Equipment, Layout }
import ./helpers { monday }

type Die = Int where 1 <= it <= 6
type PartPlan { usual: Layout, cannot_take: Layout?, seats: Die, lacks: Equipment? }
type Width = one | two | three | four | five
type HallPlan { width: Width, parts: [PartPlan; 5] }

// The bookings crowd one end of the day, or else start on the hour, and so often together.
type Habit = mornings | evenings | on_the_hour

pub type Site { hall: HallPlan, others: [HallPlan?; 2], habit: Habit }

pub type Id = Int where 0 <= it < 12

// 60 divides evenly by any number of halls or parts.
type Pick = Int where 0 <= it < 60
type Start = Int where 0 <= it <= 60
type Length = Int where 1 <= it <= 10
type People = Int where 1 <= it <= 16

pub type BookingPlan {
  id: Id,
  hall: Pick,
  ends: (Pick, Pick),
  start: Start,
  length: Length,
  layout: Layout,
  people: People,
  needs: Equipment?,
}

fn PartPlan.part(self, name: Str) -> Part {
  var seats: Map<Layout, Seats> = Map.of(Layout.all, it => (it, 6 + @seats + Int(it)))
  if @cannot_take is some(layout) and layout != @usual { seats[layout] = 0 }
  Part { name, seats, equipment: Equipment.all.filter(it => it != @lacks), usual: @usual }
}

// As on the page, a hall's id says nothing of its position.
pub fn Site.building(self) -> Building {
  var halls = List<Hall>()
  for (id, drawn) in [(7, some(@hall)), (0, @others[0]), (3, @others[1])] {
    plan = drawn else continue
    parts = List.filled_by(Int(plan.width) + 1, i => plan.parts[i].part("Part {id}.{i}"))
    halls.push(Hall { id, name: "Hall {id}", parts })
  }

  Building { halls }
}

pub fn Site.booking(self, plan: BookingPlan) -> Booking {
  halls = @building().halls
  hall = halls[plan.hall % halls.size]
  (one, other) = (plan.ends.0 % hall.parts.size, plan.ends.1 % hall.parts.size)
  room = Room { hall: hall.id, first: min(one, other), last: max(one, other) }
  (offset, length) = (plan.start * 5, plan.length * 5)
  start = match @habit {
    :mornings => 420 + offset
    :evenings => 1260 - offset - length
    :on_the_hour => 480 + plan.start % 8 * 60
  }

  Booking {
    id: plan.id,
    title: "Meeting {plan.id}",
    slot: Slot { room, start, end: start + length },
    people: plan.people,
    layout: plan.layout,
    equipment: Equipment.all.filter(it => it == plan.needs),
  }
}

// Monday has each of the plans that fitted, as a booking of its own.
pub fn Site.diary_after(self, plans: [BookingPlan]) -> Diary {
  var diary = Diary(@building())
  for id, plan in plans {
    diary.book(monday, Booking { ..@booking(plan), id }) catch _ {}
  }

  diary
}
