import test_tabs { css, open_tab }
import ../rules/helpers { diary_with, meeting, tight_day }
import ../rules/sample { great_hall }
import ./steps { blocks, open_diary, propose }

with test_tabs

test "a booking that won't fit is offered other times and rooms, and takes one" {
  tab = open_tab("/")
  propose(tab, "Pitch", "Oak", "14:00", "15:00", 45, "Theatre")

  // Ash is free then, but seats only 40.
  expect tab.texts(css(".offer")) == [
    "Oak 15:50–16:50 1 h 50 later 50 seats",
    "Oak + Elm 15:50–16:50 1 h 50 later 90 seats",
    "Elm + Ash 16:10–17:10 2 h 10 later 80 seats",
    "Great Hall 16:10–17:10 2 h 10 later 130 seats",
  ]
  tab.click(css(".offer", showing: "Oak + Elm"))
  tab.press("enter")
  expect blocks(tab, "Oak + Elm") == ["Design workshop", "Pitch"]
  expect tab.is_visible(
    "“Pitch” has Oak + Elm 15:50–16:50. “Awards dinner” now takes 60 min to reset, not 30."
  )
}

test "an offer's seats are those of the layout that was asked for" {
  tab = open_tab("/")
  propose(tab, "Lunch", "Ivy", "10:00", "11:00", 13, "Cabaret")
  expect tab.texts(css(".offer"))[0] == "Elm 11:00–12:00 1 h later 24 seats"
}

test "a time that has passed isn't offered" {
  tab = open_tab("/")
  propose(tab, "Rally", "Great Hall", "09:30", "10:00", 100, "Theatre")
  expect tab.texts(css(".offer")) == ["Great Hall 16:10–16:40 6 h 40 later 130 seats"]
}

test "a time isn't offered if its resetting should have begun already" {
  tab = open_diary(diary_with([meeting(1, great_hall, 1000, 1200, :theatre)]))
  propose(tab, "Rally", "Great Hall", "10:00", "10:30", 100, "Theatre")

  // The hall is free at 09:30, but it takes 40 minutes to reset, and it's now 09:00.
  expect tab.texts(css(".offer span")) == ["12:00–12:30"]
}

test "until a booking is over, the caretaker has time for each of its offers" {
  set_time_limit(120s)
  tab = open_diary(diary_with([]))
  from = each("08:05", "08:45", "09:00", "09:10")
  propose(tab, "Rally", "Library", from, "09:30", 60, "Theatre")
  expect tab.count(css(".offer")) == 3
  for room in tab.texts(css(".offer b")) {
    tab.click(css(".offer", showing: room))
    expect tab.has_text(css(".verdict h3"), "to reset from 09:00")
    tab.type("Room", "Library")
    tab.type("From", from)
  }
}

test "a booking that's over can be recorded in another room at its own time" {
  tab = open_diary(diary_with([]))
  propose(tab, "Rally", "Library", "08:00", "09:00", 100, "Theatre")
  expect tab.texts(css(".offer")) == ["Great Hall 08:00–09:00 same time 130 seats"]
}

test "when the day is full, the next one is offered" {
  tab = open_tab("/")
  propose(tab, "Summit", "Great Hall", "10:00", "16:00", 100, "Theatre")
  tab.click(css(".offer", text: "Great Hall 10:00–16:00 Tue Mar 2 130 seats"))
  tab.click("Book")
  expect tab.value("Day shown") == "2027-03-02" and blocks(tab, "Great Hall") == ["Summit"]
}

test "when nothing can be offered, the form says why" {
  tab = open_tab("/")
  propose(tab, "Gala", "Great Hall", "07:00", "21:00", 70, "Cabaret")
  expect tab.is_visible("It can't be fitted in on any weekday in the next two weeks.")
  tab.type("Head count", "79")
  expect tab.is_visible("No room seats 79 as cabaret. Try theatre.")
  tab.type("Head count", "131")
  expect tab.is_visible("No room seats 131 in any layout.")
  tab.type("Head count", "")
  expect tab.is_visible("Give the head count to see the nearest alternatives.")
}

test "a booking that can't leave its day isn't told that the other days are full" {
  tab = open_diary(diary_with(tight_day()))
  tab.click("Quiz, 09:00–10:00")
  tab.type("Head count", "30")
  tab.click("Microphones")
  tab.type("Until", "20:00")
  expect tab.texts(css(".no-offers")) == [
    "There's none on this day, and it can't move to another. Without it, “Lunch” at 11:00 "
      + "would need 25 minutes of resetting, but “Bingo” has Elm until 10:50.",
  ]
}
