import test_tabs { BrowserTab, css, open_tab }
import ./steps { book }

with test_tabs

// Lunch has just the time to open its wall, so it relies on the quiz leaving Oak in cabaret.
fn tuesday_with_an_early_setup() -> BrowserTab {
  tab = open_tab("/")
  tab.click("Next day")
  book(tab, "Quiz", "Oak", "09:00", "10:00", 6, "Cabaret")
  book(tab, "Bingo", "Elm", "09:00", "10:50", 6, "Cabaret")
  book(tab, "Lunch", "Oak + Elm", "11:00", "12:00", 50, "Cabaret")
  tab.click("Quiz, 09:00–10:00")
  tab.click("Remove")
  tab.click("Remove it, and keep its setup")
  tab
}

test "the caretaker isn't sent to set out a room for one" {
  set_time_limit(120s)
  tab = tuesday_with_an_early_setup()
  tab.click("Setup list")
  expect tab.texts(css(".setup-list td:last-child small"))[1] == "Cabaret, setup only, until 09:05"
}
