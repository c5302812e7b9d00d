import test_tabs { BrowserTab, css, open_tab }
import ../rules/helpers { diary_with, tight_day, tuesday }
import ./series_steps { days_of }
import ./steps { blocks, book, open_diary, remove, resets }

with test_tabs

test "removing a booking recalculates the next one's setup, and can be undone" {
  tab = open_tab("/")
  expect tab.is_disabled("Undo")
  tab.click("Design workshop, 13:30–15:30")
  tab.click("Remove")

  // The dinner now needs both walls, and cabaret from classroom, theatre and boardroom.
  expect resets(tab, "Great Hall") == ["40", "75"]
  expect tab.is_visible(
    "Removed “Design workshop”. “Awards dinner” now takes 75 min to reset, not 30."
  )
  tab.click("Undo")
  expect resets(tab, "Great Hall") == ["40", "30"]
  tab.click("Redo")
  tab.reload()
  expect blocks(tab, "Oak + Elm") == []
}

test "a removal recalculates the next setup on any day, and not just today" {
  tab = open_tab("/")
  tab.click("Next day")
  book(tab, "Quiz", "Oak", "09:00", "10:00", 20, "Cabaret")
  book(tab, "Lunch", "Oak", "12:00", "13:00", 20, "Classroom")
  expect resets(tab, "Oak") == ["15", "20"]
  tab.click("Quiz, 09:00–10:00")
  tab.click("Remove")
  expect blocks(tab, "Oak") == ["Lunch"] and resets(tab, "Oak") == ["15"]
}

test "Undo doesn't erase another tab's booking" {
  set_time_limit(120s)
  (one, two) = (open_tab("/"), open_tab("/"))
  book(one, "Chess", "Library", "10:00", "11:00", 2, "Boardroom")
  expect one.is_enabled("Undo")
  book(two, "Bridge", "Library", "11:00", "12:00", 4, "Boardroom")
  expect one.is_disabled("Undo")
}

fn try_removing_the_quiz() -> BrowserTab {
  tab = open_diary(diary_with(tight_day()))
  tab.click("Quiz, 09:00–10:00")
  tab.click("Remove")
  tab.click("No, just remove it")
  tab
}

test "a removal that would rush the next booking asks first" {
  tab = try_removing_the_quiz()
  expect tab.texts(css("dialog .why")) == [
    "Without “Quiz”, “Lunch” at 11:00 would need 25 minutes of resetting, but “Bingo” has Elm until 10:50.",
  ]
  tab.click("Don't remove it")
  expect blocks(tab, "Oak") == ["Quiz"]
  tab.click("Remove")
  tab.click("No, just remove it")
  tab.click("Remove it, and keep its setup")
  expect tab.is_visible("Early setup for Lunch, 09:00–09:05")
  expect resets(tab, "Oak") == ["15"] and resets(tab, "Oak + Elm") == ["10"]

  // The setup can't be replaced by itself.
  tab.press_in("Early setup for Lunch, 09:00–09:05", "enter")
  tab.click("Remove")
  tab.click("No, just remove it")
  expect tab.is_visible("It can go once “Lunch” has been moved or removed.")
}

test "the next booking can move instead, and one Undo puts both back" {
  tab = try_removing_the_quiz()
  tab.click(css(".offer", showing: "15 min later"))
  expect blocks(tab, "Oak") == [] and resets(tab, "Oak + Elm") == ["25"]
  expect tab.is_visible("Lunch, 11:15–12:15")
  tab.click("Undo")
  expect blocks(tab, "Oak") == ["Quiz"] and tab.is_visible("Lunch, 11:00–12:00")
}

test "the next booking isn't offered a time that has passed" {
  tab = try_removing_the_quiz()

  // Oak + Elm would also take it at 07:50, but it's now 09:00. The Great Hall needs 55 minutes.
  expect tab.texts(css("dialog .offer span")) == ["11:15–12:15", "11:45–12:45"]
}

test "if another tab removes the next booking, the question closes and nothing else happens" {
  set_time_limit(120s)
  tab = open_diary(diary_with(tight_day(), date: tuesday))
  tab.click("Next day")
  remove(tab, "Quiz, 09:00–10:00")
  expect tab.is_visible("“Lunch” relies on this setup")
  other = open_tab("/")
  other.click("Next day")
  remove(other, "Lunch, 11:00–12:00")
  expect tab.count(css("dialog")) == 0 and tab.count(css(".toast")) == 0
  expect days_of(tab, "Quiz") == [302] and tab.value("Title") == "Quiz"
}
