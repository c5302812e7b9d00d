// Removing a booking or some of a series' meetings, and each thing that's asked first.
import ../rules/booking { Booking }
import ../rules/changes { Change }
import ../rules/diary { Meeting, Refusal }
import ../rules/series_removal { SeriesRemoval, this_and_later }
import ../rules/setup
import ./calendar
import ./changing
import ./form
import ./messages
import ./saved

// How far a removal has got. Each id is that of the open booking.
type Stage =
  | choosing_which(id: Int)
  | checking_room(id: Int)
  | checking_next(id: Int)
  | checking_series(SeriesRemoval)

// `next` is the booking that would be rushed without `leaving`.
pub data Rush { leaving: Booking, next: Booking, refusal: Refusal }

// One booking's removal asks whether to `keep_setup`, and a series' asks once to `keep_setups` for
// all of the bookings that it would rush. That has the removal as it would be if she agreed.
pub type Question =
  | which_ones(List<Meeting>)
  | is_set_out(Meeting)
  | keep_setup(Rush)
  | keep_setups(SeriesRemoval)

var stage: Stage? = none

pub live question: Question? = if @stage is some(it) { question_at(it) } else { none }

// It goes by the diary as it now is, and is none if there's nothing to ask.
fn question_at(stage: Stage) -> Question? {
  (date, now) = (calendar.date, calendar.now)
  match stage {
    :choosing_which(id) => {
      meetings = this_and_later(saved.diary, id)
      if meetings.size > 1 and meetings[0].date == date { :which_ones(meetings) } else { none }
    }
    :checking_room(id) => :is_set_out(Meeting { date, booking: try on_this_day(id) })
    :checking_next(id) => {
      leaving = try on_this_day(id)
      refusal = try saved.diary.refusal_to_remove(date, id, now)
      :keep_setup(Rush { leaving, next: refusal.fault.rushed_by_removal(), refusal })
    }
    :checking_series(asked) => {
      if not asked.is_current(saved.diary) { return none }
      if asked.in_doubt(saved.diary, now) is some(meeting) { return :is_set_out(meeting) }
      agreed = asked.rushed(saved.diary, now)
      if agreed == asked.agreed { none } else { :keep_setups(SeriesRemoval { ..asked, agreed }) }
    }
  }
}

fn on_this_day(id: Int) -> Booking? { saved.day.first_where(it => it.id == id) }

// Another tab can settle a question, and then it mustn't come back later by itself. The board shows
// what has become of one booking, but not of a series' other dates, so that takes a message.
task forget_settled_question {
  run while @stage is not none and @question is none

  if @stage is some(:choosing_which(_) | :checking_series(_)) { messages.say_outdated() }
  stop_asking()
}

pub fn stop_asking() { @stage = none }

// What the open form's Remove does.
pub fn begin(booking: Booking) {
  if form.has_later { @stage = :choosing_which(booking.id) } else { remove_one(booking) }
}

pub fn remove_one(booking: Booking) {
  if calendar.minute_now is some(now) and setup.has_begun(saved.building, saved.day, booking, now) {
    @stage = :checking_room(booking.id)
  } else {
    remove_unless_rushing(booking)
  }
}

pub fn remove_this_and_later(meetings: [Meeting]) {
  remove_meetings(SeriesRemoval { cut: :from_meeting(meetings[0].booking.id), meetings })
}

pub fn answer_set_out(booking: Booking, is_set_out: Bool) {
  if @stage is some(:checking_series(asked)) {
    var answered = copy asked
    answered.set_out[booking.id] = is_set_out
    remove_meetings(answered)
  } else if is_set_out {
    finish(:keep_setup(calendar.date, booking, none))
  } else {
    remove_unless_rushing(booking)
  }
}

fn remove_unless_rushing(booking: Booking) {
  @stage = :checking_next(booking.id)
  if @question is none { finish(:remove(calendar.date, booking, none)) }
}

// Asks the next question, or if there's none left, makes the change.
pub fn remove_meetings(answered: SeriesRemoval) {
  @stage = :checking_series(answered)
  if @question is none { finish(:remove_meetings(answered)) }
}

pub fn finish(change: Change) {
  stop_asking()
  if changing.attempt(change) { form.close() }
}
