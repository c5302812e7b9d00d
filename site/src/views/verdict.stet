// Whether the booking in the form fits, and what its setup would be.
import icons { Icon }
import locale
import ../rules/booking { Booking, clock }
import ../rules/day { including }
import ../rules/schedule
import ../rules/wording
import ../state/calendar
import ../state/editing
import ../state/saved

fn warnings_for(booking: Booking) -> List<Text> {
  (date, now) = (calendar.date, calendar.now)
  saved.warnings_of(it => it.move_to(date, booking, now))
}

pub view Verdict(booking: Booking) {
  live warnings = warnings_for(booking)

  <div
    class="verdict"
    class.wont-fit={editing.refusal is not none}
    class.too-late={not @warnings.is_empty()}
    role="status"
  >
    if editing.refusal is some(refusal) {
      <h3>
        <Icon name={icons.circle_alert}/>
        if refusal.date == calendar.date {
          "It won't fit"
        } else {
          "It can't leave {locale.date(refusal.date, :month_and_day)}"
        }
      </h3>
      <p>{wording.explain(saved.building, refusal, booking.id)}</p>
    } else {
      <Setup booking={booking} warnings={@warnings}/>
    }
  </div>
}

view Setup(booking: Booking, warnings: [Text]) {
  live entry = schedule.entry_for(saved.building, including(saved.day, booking), booking)

  <h3>
    <Icon name={if warnings.is_empty() { icons.circle_check } else { icons.triangle_alert }}/>
    if @entry.jobs.is_empty() {
      "It fits, with no resetting"
    } else {
      "It fits, with {@entry.reset_minutes()} min to reset from {clock(@entry.reset_start)}"
    }
  </h3>
  for i, warning in warnings key i { <p class="caution">{warning}</p> }
  <ul>
    for i, job in @entry.jobs key i {
      <li>
        <span>{wording.describe_job(saved.building, booking.slot.room.hall, job)}</span>
        <b>"{job.minutes()} min"</b>
      </li>
    }
  </ul>
}
