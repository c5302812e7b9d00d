// The time now, and the day that the page is showing.
import locale
import time { Date }

var now = Clock.now()

pub var date = local_date(Clock.now())

pub live today = local_date(@now)

// The minute of the day that it is now, or none if the page is showing another day.
pub live minute_now: Int? = if @date == @today { local_minute(@now) } else { none }

fn on_local_clock(moment: Moment) -> Moment { moment + (locale.utc_offset(moment) else 0s) }

fn local_date(moment: Moment) -> Date { time.date(on_local_clock(moment)) }

fn local_minute(moment: Moment) -> Int {
  of_day = time.time_of_day(on_local_clock(moment))
  of_day.hour * 60 + of_day.minute
}

task keep_time {
  loop {
    await sleep(20s)
    @now = Clock.now()
  }
}

pub fn show(date: Date) { @date = date }
