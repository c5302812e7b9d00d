// Dates and patterns, in the words that the page uses for them.
import locale
import time { Date }
import ../rules/pattern { Pattern, Repeat, week_of_month }
import ../state/calendar

pub fn day_name(date: Date) -> Text {
  day = locale.date(date, if date.year == calendar.today.year { :month_and_day } else { :medium })
  "{locale.date(date, :short_weekday)} {day}"
}

pub table repeat_name(repeat: Repeat) -> Str {
  :weekdays    => "Every weekday"
  :weekly      => "Every week"
  :fortnightly => "Every two weeks"
  :monthly     => "Monthly"
}

pub fn pattern_name(pattern: Pattern) -> Text {
  (name, weekday) = (repeat_name(pattern.repeat), locale.date(pattern.first, :weekday))
  week = ["first", "second", "third", "fourth", "last"][week_of_month(pattern.first) - 1]
  match pattern.repeat {
    :weekdays => name
    :weekly | :fortnightly => "{name} on {weekday}"
    :monthly => "{name} on the {week} {weekday}"
  }
}
