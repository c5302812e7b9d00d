import ./helpers { day_of, march }

fn dates(repeat: Repeat, first: Date, last: Date) -> List<Date> {
  [first][..] + Pattern { repeat, first, last }.dates_after(first)
}

fn fault(repeat: Repeat, first: Date, last: Date) -> BadLastDate? {
  Pattern { repeat, first, last }.fault(first, first)
}

test "a series starts on the form's date, and includes its last" {
  expect dates(:weekly, march(2), march(30)) == [2, 9, 16, 23, 30].map(march)
  expect dates(:fortnightly, march(2), march(30)) == [2, 16, 30].map(march)
  expect dates(:weekdays, march(6), march(9)) == [6, 8, 9].map(march)
  expect dates(:weekdays, march(2), day_of(2028, 3, 2)).size == 263
}

test "a fourth Tuesday stays the fourth, and a fifth means the last" {
  june = day_of(2027, 6, 30)
  expect dates(:monthly, march(23), june).map(it => Int(it.day)) == [23, 27, 25, 22]
  expect dates(:monthly, march(30), june).map(it => Int(it.day)) == [30, 27, 25, 29]
}

test "from any date, a monthly meeting is in each month once, by counting that month's weekdays" {
  for first in day_of(2027, 1, 1).through(day_of(2028, 12, 31)) {
    place = first.with_day(1).through(first).count(it => it.weekday() == first.weekday())
    expected = List.filled_by(12, months => {
      month = first.plus_months(months) else panic("the calendar goes on")
      alike =
        month.with_day(1).through(month.with_day(31)).filter(it => it.weekday() == first.weekday())
      alike[min(place, alike.size) - 1]
    })

    expect dates(:monthly, first, expected[11].with_day(31)) == expected
  }
}

test "the last date is within a year, and gives a second date" {
  expect fault(:weekdays, march(2), day_of(2028, 3, 2)) is none
  expect fault(:weekdays, march(2), day_of(2028, 3, 3)) == :too_late(day_of(2028, 3, 2))
  expect fault(:weekly, day_of(2028, 2, 29), day_of(2029, 3, 1)) == :too_late(day_of(2029, 2, 28))
  expect fault(:weekly, march(2), march(9)) is none
  expect fault(:weekly, march(2), march(each(1, 2, 8))) == :adds_nothing
  expect fault(:weekdays, day_of(9999, 12, 1), day_of(9999, 12, 31)) is none
}

test "a pattern has no date before its first, or in a gap" {
  pattern = Pattern { repeat: :weekly, first: march(9), last: march(30), gaps: [march(23)] }
  expect pattern.dates_after(march(1)) == [9, 16, 30].map(march)
}
