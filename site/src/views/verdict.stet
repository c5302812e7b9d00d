// Whether the booking in the form fits, and what its setup would be.
import icons { Icon }
import locale
import ../rules/booking { Booking, clock }
import ../rules/day { including }
import ../rules/schedule
import ../rules/wording
import ../state/calendar
import ../state/editing
import ../state/saved

pub view Verdict(booking: Booking) {
  <div class="verdict" class.wont-fit={editing.refusal is not none} role="status">
    if editing.refusal is some(refusal) {
      <h3>
        <Icon name={icons.circle_alert}/>
        if refusal.date == calendar.date {
          "It won't fit"
        } else {
          "It can't leave {locale.date(refusal.date, :month_and_day)}"
        }
      </h3>
      <p>{wording.explain(saved.building, refusal, booking.id)}</p>
    } else {
      <Setup booking={booking}/>
    }
  </div>
}

view Setup(booking: Booking) {
  live entry = schedule.entry_for(saved.building, including(saved.day, booking), booking)

  <h3>
    <Icon name={icons.circle_check}/>
    if @entry.jobs.is_empty() {
      "It fits, with no resetting"
    } else {
      "It fits, with {@entry.reset_minutes()} min to reset from {clock(@entry.reset_start)}"
    }
  </h3>
  <ul>
    for i, job in @entry.jobs key i {
      <li>
        <span>{wording.describe_job(saved.building, booking.slot.room.hall, job)}</span>
        <b>"{job.minutes()} min"</b>
      </li>
    }
  </ul>
}
