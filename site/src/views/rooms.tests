import test_tabs { BrowserTab, css, open_tab, role }
import ../rules/helpers { diary_with }
import ./series_steps { verdict }
import ./steps { blocks, open_diary, propose, reason }

with test_tabs

fn problem_saving(tab: BrowserTab) -> Text {
  tab.click("Save")
  tab.texts(css("dialog .alert")).join("")
}

test "the tables give each room's seats, and the resetting times" {
  tab = open_tab("/")
  tab.click(role(:tab, "Rooms"))
  seats = tab.texts(css(".rooms tbody tr"))
  expect seats.has("Elm + Ash 80 36 48 28 24 Screen, Microphones, Whiteboard")
  expect tab.texts(css(".reset-times tbody tr")).filter(row => not row.is_empty()) == [
    "From theatre – 15 15 15 15",
    "From classroom 10 – 20 10 10",
    "From cabaret 10 20 – 20 20",
    "From boardroom 10 10 20 – 5",
    "From U-shape 10 10 20 5 –",
  ]
}

test "a hall can have five parts, and no more" {
  tab = open_tab("/")
  tab.click(role(:tab, "Rooms"))
  tab.click("Edit Great Hall")
  for _ in 0..2 { tab.click("Add a folding wall") }
  expect tab.count(css(".hall-form .part")) == 5 and tab.is_disabled("Add a folding wall")
}

test "a new hall gets its rows, once the form's mistakes are mended" {
  tab = open_tab("/")
  tab.click(role(:tab, "Rooms"))
  tab.click("Add a room")
  tab.type("Name", "Loft")
  tab.click("Add a folding wall")
  expect problem_saving(tab) == "Every room and part needs a name."
  tab.type("Name of part 1", "East")
  tab.type("Name of part 2", "oak")
  tab.type("Boardroom seats in part 1", "6")
  expect problem_saving(tab) == "oak is usually set out as boardroom, so give its seats for that."
  tab.type("Boardroom seats in part 2", "5")
  expect problem_saving(tab) == "Two rooms would be called oak."
  tab.type("Name of part 2", "West")
  expect problem_saving(tab) == ""
  tab.reload()
  expect tab.texts(css(".hall-rows .room-name"))[10..]
    == ["Loft up to 11", "East up to 6", "West up to 5"]
}

test "a half-filled hall isn't lost to Escape" {
  tab = open_tab("/")
  tab.click(role(:tab, "Rooms"))
  tab.click("Add a room")
  tab.type("Name", "Loft")
  tab.press("escape")
  tab.click("Keep editing")
  expect tab.value("Name") == "Loft"
  tab.press("escape")
  tab.click("Discard")
  expect tab.count(css(".hall-form")) == 0
}

test "rooms can't be changed from under their bookings" {
  tab = open_tab("/")
  tab.click(role(:tab, "Rooms"))
  tab.click("Edit Garden Suite")
  tab.type("Theatre seats in part 2", "15")
  expect problem_saving(tab)
    == "“Lunch talk” on Mar 1, 2027 would no longer fit. "
      + "Garden Suite seats 39 as theatre, not 40. Move or remove it first."
  tab.click("Take away the last part")
  expect problem_saving(tab).contains("Its room is gone.")
  tab.click("Remove this room")
  tab.click("Cancel")
  expect tab.is_visible("Edit Garden Suite") and tab.is_disabled("Undo")
}

test "every room can be removed, even the one that an open form is for" {
  tab = open_diary(diary_with([]))
  propose(tab, "Chess", "Elm", "10:00", "11:00", 2, "Boardroom")
  tab.click(role(:tab, "Rooms"))
  for name in ["Great Hall", "Garden Suite", "Library"] {
    tab.click("Edit {name}")
    tab.click("Remove this room")
  }

  tab.click("Board")
  expect reason(tab) == "Its room is gone."
  expect tab.is_visible("There's nothing to book yet. Add a room under Rooms.")
}

test "dividing a room leaves its bookings in the first part, with no message" {
  set_time_limit(120s)
  tab = open_tab("/")
  for label in [role(:tab, "Rooms"), "Edit Library", "Add a folding wall"] { tab.click(label) }
  for (number, name) in [(1, "East"), (2, "West")] {
    tab.type("Name of part {number}", name)
    tab.type("Boardroom seats in part {number}", "4")
  }

  expect problem_saving(tab) == "" and tab.count(css(".toast")) == 0
  tab.click("Board")
  expect ["Library", "East", "West"].map(room => blocks(tab, room).join(""))
    == ["", "Interviews", ""]
  propose(tab, "Chat", "West", "14:00", "15:00", 2, "Boardroom")
  expect verdict(tab) == "It fits, with no resetting"
}
