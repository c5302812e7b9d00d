// Keeping an early setup for a room that should have been set out already, and hasn't been.
import test_tabs { BrowserTab, css }
import time { Date }
import ../rules/diary { Diary }
import ../rules/helpers { day_of, march, monday }
import ../rules/training { with_weekly_quiz }
import ./series_steps { days_of }
import ./steps { check_sending, check_told, open_diary, remove }

with test_tabs

const too_late: Text = "The setup in Oak should have begun at 08:45."

fn quiz_from(first: Date) -> Diary {
  with_weekly_quiz(first: first, last: march(15), tight: monday)
}

test "keeping a setup that should have begun is warned of, and still accepted" {
  set_time_limit(120s)
  tab = open_diary(quiz_from(monday), time: each(900, 1030))
  remove(tab, "Quiz, 09:00–10:00, repeats")
  (which, keep, news) = each(
    ("Remove this one", "Remove it, and keep its setup", "Removed “Quiz”, and kept its setup."),
    (
      "Remove this and later ones",
      "Remove, and keep those setups",
      "Removed 3 meetings of “Quiz”, and kept 1 setup.",
    ),
  )
  tab.click(which)
  tab.click("No, just remove it")
  check_sending(tab, keep, news, [too_late])
  expect days_of(tab, "Early setup") == [301]
}

test "an earlier last date warns of a setup that should have begun" {
  set_time_limit(120s)
  tab = open_diary(quiz_from(day_of(2027, 2, 22)), time: 1030)
  tab.click("Quiz, 09:00–10:00, repeats")
  tab.type("Last date", "2027-02-28")
  for label in ["Save and remove 3 meetings", "No, just remove it"] { tab.click(label) }
  news = "Removed 3 meetings of “Quiz”, and kept 1 setup. The series now ends on Sun Feb 28."
  check_sending(tab, "Remove, and keep those setups", news, [too_late])
}

test "a setup that has been made isn't warned of" {
  set_time_limit(120s)
  tab = open_diary(quiz_from(monday), time: 1030)
  remove(tab, "Quiz, 09:00–10:00, repeats")
  tab.click(each("Remove this one", "Remove this and later ones"))
  tab.click("Yes, keep its setup")
  check_told(tab, "", [])
  expect days_of(tab, "Setup kept from Quiz") == [301]
}
