// Booking a hall after its last booking of the day, when it may have been put back.
import test_tabs { BrowserTab, wait }
import ../rules/booking { Booking }
import ../rules/helpers { diary_with, meeting, monday }
import ../rules/sample { busy_day, great_hall, library }
import ./series_steps { days_of, repeat, verdict }
import ./steps { book, cautions, check_sending, check_told, drag, open_diary, propose, resets }

with test_tabs

const brunch = Booking {
  ..meeting(1, great_hall, 900, 1000, :cabaret, people: 60),
  title: "Brunch",
}

const put_back: Text =
  "Great Hall may have been put back. If so, “Party” needs 75 minutes of resetting."

const booked = "“Party” has Great Hall 14:15–15:00."

fn propose_party(tab: BrowserTab) {
  propose(tab, "Party", "Great Hall", "14:15", "15:00", 60, "Cabaret")
}

test "a hall that may have been put back is warned of, whatever other halls have" {
  set_time_limit(120s)
  tab = open_diary(diary_with([brunch]), time: 1400)
  if each(false, true) {
    book(tab, "Chess", "Library", "16:00", "17:00", 2, "Boardroom")
  }

  propose_party(tab)
  expect verdict(tab) == "It fits, with no resetting"
  check_sending(tab, "Book", booked, [put_back])
  expect resets(tab, "Great Hall") == ["75"]
}

test "a hall isn't put back until its last booking is over" {
  set_time_limit(120s)
  (time, is_over) = each((900, false), (959, false), (1000, true))
  tab = open_diary(diary_with([brunch]), time: time)
  propose_party(tab)
  check_sending(tab, "Book", booked, [put_back].filter(_ => is_over))
}

test "there's no warning if putting back makes no difference" {
  set_time_limit(120s)
  tab = open_diary(diary_with(busy_day(monday).on(monday)), time: 1900)
  propose(tab, "Class", "Ivy", "19:00", "20:00", 8, "Classroom")
  expect cautions(tab)
    == ["Garden Suite may have been put back. If so, “Class” needs 10 minutes of resetting."]
  tab.click("Cancel")
  propose(tab, "Chess", "Library", "19:00", "20:00", 4, "Boardroom")
  expect verdict(tab) == "It fits, with no resetting" and cautions(tab) == []
}

test "the warning comes once, even if putting back would leave nothing to do" {
  set_time_limit(120s)
  tab = open_diary(diary_with([brunch]), time: 1400)
  propose(tab, "Talk", "Elm", "15:00", "16:00", 10, "Classroom")
  expect verdict(tab) == "It fits, with 40 min to reset from 14:20"
  check_sending(tab, "Book", "“Talk” has Elm 15:00–16:00.", [
    "Great Hall may have been put back. If so, “Talk” needs 0 minutes of resetting.",
  ])

  // The first message goes.
  wait(20s)
  propose(tab, "Tea", "Oak", "15:00", "16:00", 10, "Cabaret")
  expect verdict(tab) == "It fits, with 10 min to reset from 14:50"
  check_sending(tab, "Book", "", [])
}

test "a drag is warned of a hall that may have been put back" {
  set_time_limit(120s)
  (dragged, from, time, to, minutes) = each(
    (meeting(2, great_hall, 1000, 1100, :cabaret), "Great Hall", 1030, "Great Hall", 75),
    (meeting(2, library, 1600, 1700, :boardroom), "Library", 1630, "Ash", 0),
  )
  tab = open_diary(diary_with([brunch, dragged]), time: 1400)
  drag(tab, from, time, to, 1630)
  check_told(tab, "“Meeting 2” has {to} 16:00–17:00.", [
    "Great Hall may have been put back. If so, “Meeting 2” needs {minutes} minutes of resetting.",
  ])
}

test "a series is warned of a hall that may have been put back" {
  set_time_limit(120s)
  tab = open_diary(diary_with([brunch]), time: 1400)
  propose_party(tab)
  repeat(tab, "Every week", "2027-03-08")
  check_sending(tab, "Book", "Saved 2 meetings of “Party”.", [put_back])
  expect days_of(tab, "Party") == [301, 308]
}
