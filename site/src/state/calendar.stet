// The time now, and the day that the page is showing.
import locale
import time { Date }
import ../rules/now { Now }

var moment = Clock.now()

pub var date = local_date(Clock.now())

// This is `today`, except after midnight, until the page has turned.
pub var working_day = local_date(Clock.now())

pub live today = local_date(@moment)
pub live now = Now { date: @today, minute: local_minute(@moment) }

// The minute of the day that it is now, or none if the page is showing another day.
pub live minute_now: Int? = if @date == @today { @now.minute } else { none }

fn on_local_clock(moment: Moment) -> Moment { moment + (locale.utc_offset(moment) else 0s) }

fn local_date(moment: Moment) -> Date { time.date(on_local_clock(moment)) }

fn local_minute(moment: Moment) -> Int {
  of_day = time.time_of_day(on_local_clock(moment))
  of_day.hour * 60 + of_day.minute
}

pub fn day_name(date: Date) -> Text {
  day = locale.date(date, if date.year == @today.year { :month_and_day } else { :medium })
  "{locale.date(date, :short_weekday)} {day}"
}

task keep_time {
  loop {
    await sleep(20s)
    @moment = Clock.now()
  }
}

// A day that's chosen after midnight isn't then turned away from.
pub fn show(date: Date) {
  if date != @date { @working_day = @today }
  @date = date
}

pub fn begin_new_day() {
  if @date == @working_day { @date = @today }
  @working_day = @today
}
