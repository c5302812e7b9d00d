// Jobs and refusals, in the words that the page uses for them.
import unicode
import ./booking { Booking, clock, opening }
import ./building { Building }
import ./diary { Refusal }
import ./furniture { Layout }
import ./setup { Job, reset_minutes }

pub fn in_sentence(layout: Layout) -> Text {
  if layout == :u_shape { layout.label } else { unicode.lower(layout.label) }
}

pub fn describe_job(building: Building, hall_id: Int, job: Job) -> Text {
  hall = building.hall(hall_id) else panic("only a hall that's there has jobs")
  parts = hall.parts
  match job {
    :open_wall(wall) => "Open the {parts[wall].name}–{parts[wall + 1].name} wall"
    :close_wall(wall) => "Close the {parts[wall].name}–{parts[wall + 1].name} wall"
    :rearrange(part, from, to) =>
      "Change {parts[part].name} from {in_sentence(from)} to {in_sentence(to)}"
  }
}

// `subject` is the id of the booking that the person is working on, if there is one.
pub fn explain(building: Building, refusal: Refusal, subject: Int? = none) -> Text {
  match refusal.fault {
    :too_small(booking) => explain_seats(building, booking)
    :lacks(booking, item) =>
      "{building.name(booking.slot.room)} has no {unicode.lower(item.label)}."
    :clash(one, two) => {
      other = if one.id == subject { two } else { one }
      "“{other.title}” has {building.name(other.slot.room)} {other.slot.times()}."
    }
    :rushed(booking, after) => {
      who = if booking.id == subject {
        "This"
      } else {
        "“{booking.title}” at {clock(booking.slot.start)}"
      }

      needed = reset_minutes(building, refusal.bookings, booking)
      "{who} would need {needed} minutes of resetting, but {explain_wait(building, after)}."
    }
  }
}

fn explain_seats(building: Building, booking: Booking) -> Text {
  room = booking.slot.room
  if building.parts(room).is_empty() { return "Its room is gone." }
  match building.seats(room, booking.layout) {
    0 => "{building.name(room)} can't be set out as {in_sentence(booking.layout)}."
    seats =>
      "{building.name(room)} seats {seats} as {in_sentence(booking.layout)}, not {booking.people}."
  }
}

fn explain_wait(building: Building, after: Booking?) -> Text {
  other = after else return "the building opens at {clock(opening)}"
  "“{other.title}” has {building.name(other.slot.room)} until {clock(other.slot.end)}"
}
