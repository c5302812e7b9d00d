// What's in the open booking's form, and what saving it would do. It's tried out on the day that's
// showing, and nothing is saved until the form is sent.
import time { Date }
import ../rules/booking { Booking }
import ../rules/diary { Meeting }
import ../rules/draft { Draft, Purpose }
import ../rules/pattern { Pattern }
import ./calendar
import ./saved

pub var draft: Draft? = none

// What `original` was when the form was opened.
pub var opened_from: (Date, Booking)? = none

// The draft's booking as it's saved, or none if it's new.
pub live original = if @draft is some(it) { saved.diary.find(it.id) } else { none }

// The series that it's in, as that's saved.
pub live saved_series: Int? = if @original is some((_, kept)) { kept.series } else { none }

pub live saved_pattern: Pattern? = if @saved_series is some(id) {
  saved.diary.pattern(id)
} else {
  none
}

pub live meetings: List<Meeting> = if @saved_series is some(id) {
  saved.diary.meetings(id)
} else {
  []
}

// Whether its series has meetings on later days. A change of date affects none of them.
pub live has_later =
  @original is some((date, _)) and date == calendar.date and @meetings.any(it => it.date > date)

// The booking and the pattern that the form gives.
pub live booking: Booking? = @draft.map(it => it.booking(@saved_series))

pub live pattern: Pattern? = if @draft is some(it) {
  it.pattern(calendar.date, @saved_pattern)
} else {
  none
}

pub live purpose: Purpose = if @draft is some(it) {
  it.purpose(@saved_pattern, @has_later)
} else {
  :one_booking
}

// Whether there's a choice between "this one" and "this and later ones".
pub live has_scope = @has_later and @purpose is not :earlier_last_date(_)

// Choosing "this and later ones" isn't itself a change.
pub live has_changes = match @purpose {
  :earlier_last_date(_) => true
  :series(reach) => reach.adds_dates or @has_new_details
  :one_booking => @has_new_details
}

live has_new_details = match (@draft, @original) {
  (none, _) => false
  (some(it), none) =>
    it.people is not none or not it.title.is_blank() or not it.equipment.is_empty()
  (some(_), some(kept)) => kept.0 != calendar.date or kept.1 != @booking
}

pub fn open(next: Draft, kept: (Date, Booking)?) {
  @draft = next
  @opened_from = kept
}

pub fn change(next: Draft) { @draft = next }

pub fn close() { @draft = none }
