// The minute of the day that the floor plan shows.
import ../rules/booking { closing, opening, step }
import ./calendar
import ./preview

const start_of_work = 9 * 60

var chosen: Int? = none

live by_the_clock = if calendar.minute_now is some(now) and opening <= now <= closing {
  now / step * step
} else {
  start_of_work
}

pub live minute = @chosen else @by_the_clock
pub live has_moved = @chosen is not none

pub fn move_to(minute: Int) {
  play.stop()
  @chosen = minute
}

pub action play() {
  skip if running

  from = if @minute < closing { @minute } else { opening }
  for next in from..=closing by step {
    @chosen = next
    await sleep(100ms)
  }
}

task follow_the_open_booking {
  restart on preview.trial?.slot

  if preview.trial is some(it) { move_to(it.slot.start) }
}
