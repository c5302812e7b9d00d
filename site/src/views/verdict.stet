// Whether the booking in the form fits, and what its setup would be.
import icons { Icon }
import locale
import time { Date }
import ../rules/booking { Booking, clock }
import ../rules/day { including }
import ../rules/schedule
import ../rules/wording
import ../state/calendar { day_name }
import ../state/earlier_last_date
import ../state/editing
import ../state/form
import ../state/repeating
import ../state/saved
import ./patterns { pattern_name }

pub view Verdict(booking: Booking) {
  <div
    class="verdict"
    class.wont-fit={editing.refusal is not none}
    class.too-late={not editing.warnings.is_empty()}
    role="status"
  >
    if editing.refusal is some(refusal) {
      <h3>
        <Icon name={icons.circle_alert}/>
        if refusal.date == calendar.date {
          "It won't fit"
        } else {
          "It can't leave {locale.date(refusal.date, :month_and_day)}"
        }
      </h3>
      <p>{wording.explain(saved.building, refusal, booking.id)}</p>
    } else {
      <Setup booking={booking} warnings={editing.warnings}/>
    }
  </div>
}

view Setup(booking: Booking, warnings: [Text]) {
  live entry = schedule.entry_for(saved.building, including(saved.day, booking), booking)

  <h3>
    <Icon name={if warnings.is_empty() { icons.circle_check } else { icons.triangle_alert }}/>
    if @entry.jobs.is_empty() {
      "It fits, with no resetting"
    } else {
      "It fits, with {@entry.reset_minutes()} min to reset from {clock(@entry.reset_start)}"
    }
  </h3>
  for i, warning in warnings key i { <p class="caution">{warning}</p> }
  <ul>
    for i, job in @entry.jobs key i {
      <li>
        <span>{wording.describe_job(saved.building, booking.slot.room.hall, job)}</span>
        <b>"{job.minutes()} min"</b>
      </li>
    }
  </ul>
}

fn describe_dates() -> Text {
  match repeating.fault {
    some(:missing) => return "Give a last date"
    some(:too_late(latest)) =>
      return "The last date can be a year on at most, which is {day_name(latest)}"
    some(:adds_nothing) => {
      kept = form.saved_pattern else return "That last date gives no second date"
      return "That last date adds no meeting after {day_name(kept.last)}"
    }
    none => {}
  }

  lines = repeating.lines
  (misfits, fitting) = (lines.count(it => it.wont_fit()), lines.count(it => it.outcome is :fits(_)))
  if misfits > 0 { return "{misfits} of {lines.size} dates won't fit" }
  if not repeating.can_save { return "At least one date has to be left" }
  if fitting == lines.size {
    "All {fitting} dates fit"
  } else {
    "{fitting} of {lines.size} dates will be saved"
  }
}

pub view SeriesVerdict() {
  live is_late = not editing.warnings.is_empty()
  live icon = match (repeating.can_save, @is_late) {
    (false, _) => icons.circle_alert
    (true, true) => icons.triangle_alert
    (true, false) => icons.circle_check
  }

  <div
    class="verdict"
    class.wont-fit={not repeating.can_save}
    class.too-late={@is_late and repeating.can_save}
    role="status"
  >
    <h3><Icon name={@icon}/>{describe_dates()}</h3>
    if form.saved_pattern is none and form.pattern is some(pattern) {
      <p>"{pattern_name(pattern)}."</p>
    }
    if repeating.gaps_passed > 0 {
      dates = repeating.gaps_passed.with_noun("date", "dates")
      <p>"This leaves out {dates} whose meeting was skipped, removed or moved."</p>
    }
    for i, warning in editing.warnings key i { <p class="caution">{warning}</p> }
  </div>
}

// A heading, and a sentence to go under it.
fn describe_earlier_last_date(last: Date) -> (Text, Text) {
  if earlier_last_date.removal is none {
    first = day_name(form.meetings[0].date)
    return ("That last date would leave no meeting", "The series' first is on {first}.")
  }

  if earlier_last_date.earlier is some(meeting) {
    when = "on {day_name(meeting.date)}, at {clock(meeting.booking.slot.start)}"
    return (
      "That last date would remove an earlier meeting",
      "The first to go would be {when}. Open that one to end the series from there.",
    )
  }

  if earlier_last_date.has_other_changes and form.saved_pattern is some(kept) {
    return (
      "Save your other changes first",
      "An earlier last date is a change of its own. Put it back to {day_name(kept.last)} to save the rest.",
    )
  }

  count = earlier_last_date.going.size
  going = if count == 0 { "No meetings" } else { count.with_noun("meeting", "meetings") }
  ("{going} will be removed", "The series will end on {day_name(last)}.")
}

pub view EarlierLastDateVerdict(last: Date) {
  live words = describe_earlier_last_date(last)

  <div class="verdict" class.wont-fit={not earlier_last_date.can_save} role="status">
    <h3>
      <Icon name={if earlier_last_date.can_save { icons.calendar_x } else { icons.circle_alert }}/>
      {@words.0}
    </h3>
    <p>{@words.1}</p>
  </div>
}
