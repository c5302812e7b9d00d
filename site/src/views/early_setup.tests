import test_tabs { BrowserTab, css, open_tab }
import ../rules/helpers { diary_with, tight_day, tuesday }
import ./steps { book, lines_in, open_diary, remove, resets, setup_in }

with test_tabs

fn tuesday_with_an_early_setup() -> BrowserTab {
  tab = open_diary(diary_with(tight_day(), date: tuesday))
  tab.click("Next day")
  remove(tab, "Quiz, 09:00–10:00")
  tab.click("Remove it, and keep its setup")
  tab
}

test "the caretaker isn't sent to set out a room for one" {
  set_time_limit(120s)
  tab = tuesday_with_an_early_setup()
  tab.click("Setup list")
  expect tab.texts(css(".setup-list td:last-child small"))[1] == "Cabaret, setup only, until 09:05"
}

fn rename_lunch(tab: BrowserTab) {
  tab.click("Lunch, 11:00–12:00")
  tab.type("Title", "Banquet")
  tab.click("Save")
}

type Since = nothing | reloaded | saved_again | renamed

test "every screen shows an early setup as a setup, whatever has happened since" {
  set_time_limit(120s)
  tab = tuesday_with_an_early_setup()
  since = each(Since.all)
  match since {
    :nothing => {}
    :reloaded => {
      tab.reload()
      tab.click("Next day")
    }
    :saved_again => {
      tab.press_in("Early setup for Lunch, 09:00–09:05", "enter")
      expect not tab.is_visible("Head count") and tab.is_focused("Save")
      tab.click("Save")
    }
    :renamed => rename_lunch(tab)
  }

  name = if since == :renamed { "Early setup for Banquet" } else { "Early setup for Lunch" }
  expect setup_in(tab, "Oak", :cabaret) == "{name}, 09:00–09:05"
  expect tab.is_visible("2 bookings, with 45 minutes of resetting")
  for minute in ["530", "540"] {
    tab.type("Time of the plan", minute)
    expect tab.texts(css("figcaption div"))[0] == "Oak {name}"
  }

  // Only the six at bingo are drawn.
  expect tab.count(css(".plan .taken")) == 6
  tab.click("Setup list")
  expect tab.texts(css(".setup-list td:last-child")).has("{name} Cabaret, setup only, until 09:05")
}

test "an early setup goes with its booking, even after a rename, and one Undo brings both back" {
  set_time_limit(120s)
  tab = tuesday_with_an_early_setup()
  rename_lunch(tab)
  tab.reload()
  tab.click("Next day")
  remove(tab, "Banquet, 11:00–12:00")
  expect tab.texts(css(".block b")) == ["Bingo"]
  expect tab.is_visible(
    "Removed “Banquet”. “Early setup for Banquet” is no longer needed, and was removed."
  )
  tab.click("Setup list")
  expect lines_in(tab)[1..]
    == ["10:50 Morning Great Hall Change Elm from cabaret to classroom Putting back"]
  tab.click("Board")
  tab.click("Undo")
  expect tab.texts(css(".block b")) == ["Banquet", "Bingo"]
  expect setup_in(tab, "Oak", :cabaret) == "Early setup for Banquet, 09:00–09:05"
  expect resets(tab, "Oak + Elm") == ["10"]

  tab.click("Banquet, 11:00–12:00")
  tab.type("Date", "2027-03-03")
  tab.click("Save")
  expect tab.is_visible(
    "“Banquet” has Oak + Elm 11:00–12:00. “Early setup for Banquet” is no longer needed, and was removed."
  )
  expect tab.texts(css(".block b")) == ["Banquet"] and resets(tab, "Oak + Elm") == ["45"]
  tab.click("Previous day")
  expect tab.texts(css(".block b")) == ["Bingo"]
}

test "a setup that has begun stays when its booking goes, and its room is put back" {
  set_time_limit(120s)
  tab = open_diary(diary_with(tight_day()))
  remove(tab, "Quiz, 09:00–10:00")
  if each(true, false) {
    tab.click("Yes, keep its setup")
  } else {
    tab.click("No, just remove it")
    tab.click("Remove it, and keep its setup")
  }

  remove(tab, "Lunch, 11:00–12:00")
  expect resets(tab, "Oak") == ["15"] and tab.is_visible("Removed “Lunch”.")
  tab.click("Setup list")
  expect lines_in(tab)[2]
    == "10:50 Morning Great Hall Change Oak from cabaret to theatre "
      + "Change Elm from cabaret to classroom Putting back"
}

test "a real booking that looks like an early setup stays" {
  set_time_limit(120s)
  tab = open_tab("/")
  tab.click("Next day")
  book(tab, "Early setup for Lunch", "Oak", "09:00", "09:05", 1, "Cabaret")
  book(tab, "Lunch", "Oak + Elm", "11:00", "12:00", 50, "Cabaret")
  remove(tab, "Lunch, 11:00–12:00")
  expect tab.texts(css(".block")) == ["Early setup for Lunch 1 · Cabaret"]
}
