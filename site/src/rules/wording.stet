// Jobs and refusals, in the words that the page uses for them.
import unicode
import ./booking { Booking, Slot, clock, opening }
import ./building { Building }
import ./diary { Diary, Refusal }
import ./furniture { Layout }
import ./now { Now }
import ./schedule { Entry, entries }
import ./setup { Job, reset_minutes, reset_start }
import ./warnings { abandoned, if_put_back, is_new_early_setup, newly_overdue }

pub fn in_sentence(layout: Layout) -> Text {
  if layout == :u_shape { layout.label } else { unicode.lower(layout.label) }
}

// An early setup is named after its booking, for as long as that's on the same day.
pub fn title_in(day: [Booking], booking: Booking) -> Text {
  served = day.first_where(it => booking.is_for(it)) else return booking.title
  "{booking.title} for {served.title}"
}

pub fn describe_job(building: Building, hall_id: Int, job: Job) -> Text {
  hall = building.hall(hall_id) else panic("only a hall that's there has jobs")
  parts = hall.parts
  match job {
    :open_wall(wall) => "Open the {parts[wall].name}–{parts[wall + 1].name} wall"
    :close_wall(wall) => "Close the {parts[wall].name}–{parts[wall + 1].name} wall"
    :rearrange(part, from, to) =>
      "Change {parts[part].name} from {in_sentence(from)} to {in_sentence(to)}"
  }
}

// All that the caretaker does for a booking. Equipment is built in, so it only has to be checked.
pub fn describe_tasks(building: Building, entry: Entry) -> List<Text> {
  var tasks = entry.jobs.map(job => describe_job(building, entry.booking.slot.room.hall, job))
  items = entry.booking.equipment.map(item => unicode.lower(item.label))
  if not items.is_empty() { tasks.push("Check the equipment: {items.join(", ")}") }
  tasks
}

pub fn describe_booking(building: Building, day: [Booking], booking: Booking) -> Text {
  describe_slot(building, title_in(day, booking), booking.slot)
}

fn describe_slot(building: Building, title: Str, slot: Slot) -> Text {
  "“{title}” has {building.name(slot.room)} {slot.times()}."
}

// `subject` is the id of the booking that the person is working on, if there is one.
pub fn explain(building: Building, refusal: Refusal, subject: Int? = none) -> Text {
  explain_with_titles(building, refusal, subject, it => title_in(refusal.bookings, it))
}

// The same, where `title_of` says what to call each booking.
pub fn explain_with_titles(
  building: Building,
  refusal: Refusal,
  subject: Int?,
  title_of: fn(Booking) -> Text,
) -> Text {
  match refusal.fault {
    :too_small(booking) => explain_seats(building, booking)
    :lacks(booking, item) =>
      "{building.name(booking.slot.room)} has no {unicode.lower(item.label)}."
    :clash(one, two) => {
      other = if one.id == subject { two } else { one }
      describe_slot(building, title_of(other), other.slot)
    }
    :rushed(booking, after) => {
      who = if booking.id == subject {
        "This"
      } else {
        "“{title_of(booking)}” at {clock(booking.slot.start)}"
      }

      needed = reset_minutes(building, refusal.bookings, booking)
      wait = match after {
        some(it) => "“{title_of(it)}” has {building.name(it.slot.room)} until {clock(it.slot.end)}"
        none => "the building opens at {clock(opening)}"
      }

      "{who} would need {needed} minutes of resetting, but {wait}."
    }
  }
}

fn explain_seats(building: Building, booking: Booking) -> Text {
  room = booking.slot.room
  if building.parts(room).is_empty() { return "Its room is gone." }
  match building.seats(room, booking.layout) {
    0 => "{building.name(room)} can't be set out as {in_sentence(booking.layout)}."
    seats =>
      "{building.name(room)} seats {seats} as {in_sentence(booking.layout)}, not {booking.people}."
  }
}

pub fn describe_shift(minutes: Int) -> Text {
  if minutes == 0 { return "same time" }
  (hours, rest) = (minutes.abs() / 60, minutes.abs() % 60)
  length = if hours == 0 {
    "{rest} min"
  } else if rest == 0 {
    "{hours} h"
  } else {
    "{hours} h {rest.zero_pad(2)}"
  }

  if minutes < 0 { "{length} earlier" } else { "{length} later" }
}

pub fn explain_no_offers(building: Building, wanted: Booking) -> Text {
  equipped = building.rooms()
    .filter(room => wanted.equipment.all(item => building.has_equipment(room, item)))
  possible =
    Layout.all.filter(layout => equipped.any(room => building.seats(room, layout) >= wanted.people))
  if possible.has(wanted.layout) {
    return "It can't be fitted in on any weekday in the next two weeks."
  }

  which = if wanted.equipment.is_empty() { "No room" } else { "No room with that equipment" }
  if possible.is_empty() { return "{which} seats {wanted.people} in any layout." }
  others = possible.map(in_sentence).join(" or ")
  "{which} seats {wanted.people} as {in_sentence(wanted.layout)}. Try {others}."
}

pub fn explain_stuck(building: Building, refusal: Refusal) -> Text {
  "There's none on this day, and it can't move to another. Without it, {explain(building, refusal)}"
}

// A sentence for each early setup that a change to the booking with this id, or to its series, took
// along. Those that have the same name share one.
pub fn describe_gone_setups(before: Diary, after: Diary, id: Int) -> List<Text> {
  var sentences = List<Text>()
  for date in before.days_unlike(after) {
    day = before.on(date)
    for it in day.filter(it => it.is_setup() and it.id != id) {
      sentence = "“{title_in(day, it)}” is no longer needed, and was removed."
      if after.on(date).all(other => other.id != it.id) and not sentences.has(sentence) {
        sentences.push(sentence)
      }
    }
  }

  sentences
}

// A sentence for each booking whose resetting time differs between two versions of a day.
pub fn describe_new_setups(before: [Entry], after: [Entry]) -> List<Text> {
  day = after.map(entry => entry.booking)
  after.filter_map(entry => {
    earlier = try before.first_where(it => it.booking == entry.booking)
    (was, minutes) = (earlier.reset_minutes(), entry.reset_minutes())
    if was == minutes { return none }
    some("“{title_in(day, entry.booking)}” now takes {minutes} min to reset, not {was}.")
  })
}

// A sentence for each thing that a change is warned of.
pub fn describe_warnings(before: Diary, after: Diary, now: Now) -> List<Text> {
  (was, day) = (before.on(now.date), after.on(now.date))
  listed = entries(before.building, was)
  var sentences = newly_overdue(listed, entries(after.building, day), now.minute).map(entry => {
    what = if is_new_early_setup(listed, entry) {
      "The setup in {after.building.name(entry.booking.slot.room)}"
    } else {
      "The resetting for “{title_in(day, entry.booking)}”"
    }

    "{what} should have begun at {clock(entry.reset_start)}."
  })

  for booking in abandoned(before, after, now) {
    (title, room) = (title_in(was, booking), before.building.name(booking.slot.room))
    from = clock(reset_start(before.building, was, booking))
    sentences.push(
      "The list now takes the old setup for “{title}”, in {room} from {from}, as not made."
    )
  }

  for entry in if_put_back(after.building, was, day, now.minute) {
    hall = after.building.hall(entry.booking.slot.room.hall) else panic("a booking's hall is there")
    needs = "“{title_in(day, entry.booking)}” needs {entry.reset_minutes()} minutes of resetting"
    sentences.push("{hall.name} may have been put back. If so, {needs}.")
  }

  sentences
}

// Says which booking stops the rooms from being changed to `wanted`.
pub fn explain_kept_rooms(wanted: Building, refusal: Refusal, date: Str) -> Text {
  title = match refusal.fault {
    :too_small(booking) | :lacks(booking, _) | :clash(booking, _) | :rushed(booking, _) =>
      title_in(refusal.bookings, booking)
  }

  "“{title}” on {date} would no longer fit. {explain(wanted, refusal)} Move or remove it first."
}
