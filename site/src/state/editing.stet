// The booking whose form is open. It's tried out on the day that's showing, and nothing is saved
// until the form is sent.
import time { Date }
import widgets/dialog
import widgets/toasts
import ../rules/booking { Booking, Slot }
import ../rules/draft { Draft }
import ../rules/wording
import ./calendar
import ./saved

pub var draft: Draft? = none

pub live proposed: Booking? = @draft.map(it => it.booking())

pub live refusal = if @proposed is some(it) {
  saved.diary.refusal_of(calendar.date, it)
} else {
  none
}

// The draft's booking as it's saved, or none if it's new.
pub live original = if @draft is some(it) { saved.diary.find(it.id) } else { none }

live has_changes = match (@draft, @original) {
  (none, _) => false
  (some(it), none) =>
    it.people is not none or not it.title.is_blank() or not it.equipment.is_empty()
  (some(it), some(kept)) => kept != (calendar.date, it.booking())
}

// Ids are random, so that two tabs don't give out the same one.
pub fn new_draft(slot: Slot) -> Draft {
  Draft(saved.building, saved.day, Random.below(1 << 50), slot)
}

pub action open(next: Draft) {
  skip if running

  if @draft?.id == next.id { return }
  if @has_changes {
    question = "Discard the booking details that you haven't saved?"
    if not await dialog.confirm(question, accept: "Discard", decline: "Keep editing") { return }
  }

  @draft = next
  Window.focus("booking-title")
}

// For those who don't draw it: the next whole hour, in the first room.
pub fn open_new() {
  room = saved.building.rooms().first() else return
  next_hour = (calendar.minute_now else (8 * 60)) / 60 * 60 + 60
  open(new_draft(Slot.hour_from(room, next_hour)))
}

pub fn change(next: Draft) { @draft = next }

pub fn close() { @draft = none }

// A draft goes along to the other day, unless it's a saved booking that was only being looked at.
pub fn show_day(date: Date) {
  if @original is not none and not @has_changes { close() }
  calendar.show(date)
}

pub fn save() {
  if @draft?.people is none { return }
  booking = copy (@proposed else return)
  saved.book(calendar.date, booking) catch why {
    toasts.show(wording.explain(saved.building, why, booking.id), kind: :warning)
    return
  }

  close()
  toasts.show(
    "“{booking.title}” has {saved.building.name(booking.slot.room)} {booking.slot.times()}.",
    kind: :success,
  )
}
