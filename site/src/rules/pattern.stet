// The dates that a meeting repeats on.
import json { Json }
import time { Date }

pub type Repeat = weekdays | weekly | fortnightly | monthly

// `first` and `last` are the dates that were given, whatever has become of their meetings since.
// `gaps` are dates that had no meeting when `last` was brought forward past them. The pattern no
// longer falls on those, so that an extension can't bring back one that was skipped or removed.
pub data Pattern { repeat: Repeat, first: Date, last: Date, gaps: List<Date> = [] }

pub Pattern is Json { omits_defaults = true }

// Which of its month's Tuesdays, say, this is, from 1 to 5.
pub fn week_of_month(date: Date) -> Int { (date.day + 6) / 7 }

fn is_in_last_week(date: Date) -> Bool { date.day + 7 > time.days_in_month(date.year, date.month) }

pub fn Pattern.falls_on(self, date: Date) -> Bool {
  claim if result { date >= @first and not @gaps.has(date) }

  if date < @first or @gaps.has(date) { return false }
  days: Int = date.day_number() - @first.day_number()
  week = week_of_month(@first)
  date == @first or match @repeat {
    :weekdays => date.weekday() <= 5
    :weekly => days % 7 == 0
    :fortnightly => days % 14 == 0
    :monthly => days % 7 == 0
      and if week == 5 { is_in_last_week(date) } else { week_of_month(date) == week }
  }
}

pub fn Pattern.dates_after(self, date: Date) -> List<Date> {
  claim every other: Date {
    result.has(other) == (date < other <= @last and @falls_on(other))
  }

  date.through(@last).filter(it => it != date and @falls_on(it))
}

pub type BadLastDate = missing | too_late(latest: Date) | adds_nothing

// What's wrong with the last date, in a form that's on `date` and adds the dates after `reached`.
pub fn Pattern.fault(self, date: Date, reached: Date) -> BadLastDate? {
  if date.plus_months(12) is some(latest) and @last > latest { return :too_late(latest) }
  if @dates_after(reached).is_empty() { :adds_nothing } else { none }
}
