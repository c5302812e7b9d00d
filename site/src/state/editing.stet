// Opening a booking's form, sending it and giving it up.
import time { Date }
import ../rules/booking { Booking, Slot }
import ../rules/changes { Change }
import ../rules/draft { Draft }
import ./calendar
import ./changing
import ./earlier_last_date
import ./form
import ./removing
import ./repeating
import ./saved
import ./unsaved

// Why the form's booking can't be saved by itself, if it can't.
pub live refusal = if form.booking is some(it) {
  saved.diary.refusal_of(calendar.date, it, calendar.now)
} else {
  none
}

live booking_alone: Change? = form.booking.map(it => Change.book(calendar.date, it))

// What the form warns of before it's sent. An earlier last date only warns in its questions.
pub live warnings: List<Text> = match form.purpose {
  :one_booking => if @booking_alone is some(it) { changing.warnings_of(it) } else { [] }
  :series(_) => repeating.warnings
  :earlier_last_date(_) => []
}

pub live can_save = match form.purpose {
  :one_booking => @refusal is none
  :series(_) => repeating.can_save
  :earlier_last_date(_) => earlier_last_date.can_save
}

task keep_changes {
  run while form.has_changes

  await unsaved.hold_page()
}

pub fn new_draft(slot: Slot) -> Draft { Draft(saved.building, saved.day, saved.new_id(), slot) }

// The page turns to `date` if there is one, and only once the old form has been given up.
pub action open(next: Draft, date: Date? = none) {
  skip if running

  // The form is already open on this one, so whatever has been typed stays.
  if form.draft is some(it) and it.id == next.id {
    // A click on a date's pick doesn't move the whole series there, and a drag moves no later ones.
    if next.slot != repeating.own_meeting?.slot {
      form.change(Draft { ..it, slot: next.slot, includes_later: false })
    }

    return
  }

  kept = copy saved.diary.find(next.id)
  if form.has_changes and not await unsaved.may_discard() { return }
  if date is some(day) { calendar.show(day) }
  form.open(next, kept)
  repeating.start_over()
  Window.focus(if next.leftover is none { "booking-title" } else { "send-booking" })
}

// For those who don't draw it: the next whole hour, in the first room.
pub fn open_new() {
  room = saved.building.rooms().first() else return
  next_hour = (calendar.minute_now else (8 * 60)) / 60 * 60 + 60
  open(new_draft(Slot.hour_from(room, next_hour)))
}

// Escape is easy to press once too often, so unlike Cancel, it asks first.
pub action abandon() {
  skip if running

  if not form.has_changes or await unsaved.may_discard() { form.close() }
}

// Closes the form of a saved booking that was only being looked at.
pub fn close_if_unchanged() {
  if form.original is not none and not form.has_changes { form.close() }
}

// A new or changed booking goes along to the other day.
pub fn show_day(date: Date) {
  close_if_unchanged()
  calendar.show(date)
}

pub action save() {
  skip if running

  if form.draft?.people is none or not @can_save { return }
  match form.purpose {
    :one_booking => await send(copy (@booking_alone else return))
    :series(_) => await send(repeating.change() else return)
    :earlier_last_date(_) => removing.remove_meetings(copy (earlier_last_date.removal else return))
  }
}

fn send(take change: Change) {
  if form.original != form.opened_from and form.original is some((_, newer)) {
    if not await unsaved.may_replace(copy newer.title) { return }
  }

  if changing.attempt(change) { form.close() }
}

// A saved booking that's dropped where it fits just moves. Anything else needs the form.
pub fn drop(dropped: Draft) {
  if form.draft?.id != dropped.id and saved.diary.find(dropped.id) is some((_, kept)) {
    moved = Booking { ..kept, slot: dropped.slot }
    fits = saved.diary.refusal_of(calendar.date, moved, calendar.now) is none
    if fits and changing.attempt(:book(calendar.date, moved)) { return }
  }

  open(dropped)
}
