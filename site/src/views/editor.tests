import test_tabs { css, open_tab, role }
import ./steps { blocks, book, form_slot, in_room, propose, reason, resets }

with test_tabs

test "a booking shows its setup and its shade before it's made, and is kept after a reload" {
  set_time_limit(120s)
  tab = open_tab("/")
  expect tab.is_visible("9 bookings, with 220 minutes of resetting")
  tab.click("Next day")
  expect tab.is_visible("Nothing is booked yet.")
  propose(tab, "Quiz", "Elm + Ash", "10:00", "11:00", 40, "Cabaret")
  expect tab.texts(css(".layouts b")) == ["80", "36", "48", "28", "24"]
  expect tab.texts(css(".too-few span")) == ["Classroom", "Boardroom", "U-shape"]
  expect tab.is_visible("It fits, with 50 min to reset from 09:10")
  expect tab.texts(css(".verdict li")) == [
    "Open the Elm–Ash wall 10 min",
    "Change Elm from classroom to cabaret 20 min",
    "Change Ash from boardroom to cabaret 20 min",
  ]
  expect tab.count(css(".shade")) == 4 and tab.count(in_room("Oak", ".shade")) == 0
  tab.click("Book")
  tab.reload()
  tab.click("Next day")
  expect blocks(tab, "Elm + Ash") == ["Quiz"] and resets(tab, "Elm + Ash") == ["50"]
}

test "the form says why a booking won't fit" {
  tab = open_tab("/")
  propose(tab, "Chat", "Elm", "10:00", "11:00", 6, "Theatre")
  expect reason(tab) == "“All-hands” has Great Hall 09:00–10:30." and tab.is_disabled("Book")
  tab.type("From", "10:45")
  expect reason(tab)
    == "This would need 20 minutes of resetting, but “All-hands” has Great Hall until 10:30."
  tab.type("From", "12:00")
  expect reason(tab)
    == "“Design workshop” at 13:30 would need 45 minutes of resetting, but “Chat” has Elm until 13:00."
  tab.type("From", "07:00")
  expect reason(tab) == "This would need 10 minutes of resetting, but the building opens at 07:00."
  tab.click("Video link")
  expect reason(tab) == "Elm has no video link."
  tab.type("Head count", "41")
  expect reason(tab) == "Elm seats 40 as theatre, not 41."
  tab.type("Room", "Library")
  expect reason(tab) == "Library can't be set out as theatre."
}

test "nothing is booked without a real head count" {
  set_time_limit(120s)
  tab = open_tab("/")
  propose(tab, "Chat", "Library", "10:00", "11:00", 2, "Boardroom")
  for mistake in ["", "0", "-3", "few", "2x"] {
    tab.type("Head count", "2")
    tab.type("Head count", mistake)
    tab.click("Book")
  }

  tab.click("Cancel")
  expect blocks(tab, "Library") == ["Interviews"]
}

test "a new layout changes the next booking's resetting, and Cancel puts both back" {
  tab = open_tab("/")
  tab.click("Induction, 11:00–12:30")
  tab.click(role(:radio, "Cabaret"))
  expect resets(tab, "Oak + Elm") == ["25"]
  tab.click("Cancel")
  expect resets(tab, "Oak + Elm") == ["45"]
}

test "a late start doesn't run past closing time" {
  tab = open_tab("/")
  tab.click("Interviews, 14:00–16:30")
  tab.type("From", "15:00")
  expect form_slot(tab) == "15:00–17:30"
  tab.type("From", "20:55")
  expect form_slot(tab) == "20:55–21:00"
}

test "a half-filled form isn't lost to a click on another booking" {
  tab = open_tab("/")
  tab.click("New booking")
  tab.type("Title", "Retro")
  tab.click("Interviews, 14:00–16:30")
  tab.click("Keep editing")
  expect tab.value("Title") == "Retro"
  tab.click("Interviews, 14:00–16:30")
  tab.click("Discard")
  expect tab.value("Title") == "Interviews" and tab.value("Head count") == "4"
}

test "a half-filled form isn't lost to a reload without a question" {
  tab = open_tab("/")
  propose(tab, "Retro", "Library", "10:00", "11:00", 2, "Boardroom")
  tab.reload()
  expect tab.browser_messages() == ["Leave site?"]
}

test "its date moves a booking, but turning the page doesn't" {
  tab = open_tab("/")
  tab.click("Interviews, 14:00–16:30")
  tab.click("Next day")
  expect blocks(tab, "Library") == []
  tab.click("Today")
  tab.click("Interviews, 14:00–16:30")
  tab.type("Date", "2027-03-09")
  tab.click("Save")
  expect blocks(tab, "Library") == ["Interviews"] and tab.value("Day shown") == "2027-03-09"
  tab.click("Today")
  expect blocks(tab, "Library") == []
}

test "two tabs can't book a hall and its part at once" {
  set_time_limit(120s)
  (one, two) = (open_tab("/"), open_tab("/"))
  propose(one, "Drinks", "Garden Suite", "19:00", "20:00", 20, "Cabaret")
  propose(two, "Chess", "Ivy", "19:00", "20:00", 4, "Classroom")
  expect two.is_enabled("Book")
  one.click("Book")
  expect reason(two) == "“Drinks” has Garden Suite 19:00–20:00." and two.is_disabled("Book")
  two.click("Cancel")
  book(two, "Chess", "Library", "19:00", "20:00", 4, "Boardroom")
  expect blocks(one, "Library") == ["Interviews", "Chess"]
}
