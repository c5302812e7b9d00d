// Patterns, in the words that the page uses for them.
import locale
import ../rules/pattern { Pattern, Repeat, week_of_month }

pub table repeat_name(repeat: Repeat) -> Str {
  :weekdays    => "Every weekday"
  :weekly      => "Every week"
  :fortnightly => "Every two weeks"
  :monthly     => "Monthly"
}

pub fn pattern_name(pattern: Pattern) -> Text {
  (name, weekday) = (repeat_name(pattern.repeat), locale.date(pattern.first, :weekday))
  week = ["first", "second", "third", "fourth", "last"][week_of_month(pattern.first) - 1]
  match pattern.repeat {
    :weekdays => name
    :weekly | :fortnightly => "{name} on {weekday}"
    :monthly => "{name} on the {week} {weekday}"
  }
}
