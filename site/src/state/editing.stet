// The booking whose form is open. It's tried out on the day that's showing, and nothing is saved
// until the form is sent.
import time { Date }
import ../rules/booking { Booking, Slot }
import ../rules/draft { Draft }
import ../rules/wording
import ./calendar
import ./ending_series
import ./repeating
import ./saved
import ./shortening
import ./unsaved

pub var draft: Draft? = none

// What `original` was when the form was opened.
pub var opened_from: (Date, Booking)? = none

pub live proposed: Booking? = @draft.map(it => it.booking(repeating.saved_series))

pub live refusal = if @proposed is some(it) {
  saved.diary.refusal_of(calendar.date, it, calendar.now)
} else {
  none
}

pub live can_save = if shortening.is_active {
  shortening.can_save
} else if repeating.is_active {
  repeating.can_save
} else {
  @refusal is none
}

// The draft's booking as it's saved, or none if it's new.
pub live original = if @draft is some(it) { saved.diary.find(it.id) } else { none }

pub live has_changes = repeating.adds_dates or shortening.is_active or match (@draft, @original) {
  (none, _) => false
  (some(it), none) =>
    it.people is not none or not it.title.is_blank() or not it.equipment.is_empty()
  (some(_), some(kept)) => kept.0 != calendar.date or kept.1 != @proposed
}

task keep_changes {
  run while @has_changes

  await unsaved.hold_page()
}

pub fn new_draft(slot: Slot) -> Draft { Draft(saved.building, saved.day, saved.new_id(), slot) }

// The page turns to `date` if there is one, and only once the old form has been given up.
pub action open(next: Draft, date: Date? = none) {
  skip if running

  // The form is already open on this one, so whatever has been typed stays.
  if @draft is some(it) and it.id == next.id {
    // A click on a date's pick doesn't move the whole series there, and a drag moves no later ones.
    if next.slot != repeating.own_meeting?.slot {
      change(Draft { ..it, slot: next.slot, includes_later: false })
    }

    return
  }

  kept = copy saved.diary.find(next.id)
  if @has_changes and not await unsaved.may_discard() { return }
  if date is some(day) { calendar.show(day) }
  @draft = next
  @opened_from = kept
  repeating.start_over()
  Window.focus(if next.leftover is none { "booking-title" } else { "send-booking" })
}

// For those who don't draw it: the next whole hour, in the first room.
pub fn open_new() {
  room = saved.building.rooms().first() else return
  next_hour = (calendar.minute_now else (8 * 60)) / 60 * 60 + 60
  open(new_draft(Slot.hour_from(room, next_hour)))
}

pub fn change(next: Draft) { @draft = next }

pub fn close() { @draft = none }

// Escape is easy to press once too often, so unlike Cancel, it asks first.
pub action abandon() {
  skip if running

  if not @has_changes or await unsaved.may_discard() { close() }
}

// Closes the form of a saved booking that was only being looked at.
pub fn close_if_unchanged() {
  if @original is not none and not @has_changes { close() }
}

// A new or changed booking goes along to the other day.
pub fn show_day(date: Date) {
  close_if_unchanged()
  calendar.show(date)
}

// Undo and Redo never take a form to another day, since the person didn't choose that day.
pub action retrace(direction: saved.Direction) {
  skip if running

  close_if_unchanged()
  if @draft is not none and saved.would_turn_day(direction) {
    if @has_changes and not await unsaved.may_discard() { return }
    close()
  }

  saved.retrace(direction)
}

pub action save() {
  skip if running

  if @draft?.people is none or not @can_save { return }
  if shortening.ending is some(it) { return ending_series.go_on(copy it) }
  booking = copy (@proposed else return)
  listing = repeating.listing()
  if @original != @opened_from and @original is some((_, newer)) {
    if not await unsaved.may_replace(copy newer.title) { return }
  }

  is_saved = match listing {
    some((request, listed)) => saved.book_series(request, listed)
    none => saved.book(booking)
  }

  if is_saved { close() }
}

// A saved booking that's dropped where it fits just moves. Anything else needs the form.
pub fn drop(dropped: Draft) {
  if @draft?.id != dropped.id and saved.diary.find(dropped.id) is some((_, kept)) {
    moved = Booking { ..kept, slot: dropped.slot }
    if saved.diary.refusal_of(calendar.date, moved, calendar.now) is none and saved.book(moved) {
      return
    }
  }

  open(dropped)
}
