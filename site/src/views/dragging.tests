import test_tabs { css, open_tab, role }
import ./steps { blocks, drag, drawn_times, form_slot, in_room, pixels_to, pull, reason, resets }

with test_tabs

test "drawing shades the other rooms as it goes, and drawing again keeps what was typed" {
  tab = open_tab("/")
  tab.click("Next day")
  pull(tab, "Elm", 1001, "Elm", 1128)
  expect drawn_times(tab, "Great Hall", ".shade") == [(1000, 1130)]
  tab.pointer_up()
  expect form_slot(tab) == "10:00–11:30" and tab.is_checked(role(:radio, "Classroom"))
  expect tab.is_focused("Title")
  tab.type("Head count", "9")
  drag(tab, "Fern", 1500, "Fern", 1400)
  tab.click("Book")
  expect tab.texts(css(".block")) == ["Meeting 9 · Classroom"]
  expect drawn_times(tab, "Fern", ".block") == [(1400, 1500)]
}

test "a click starts an hour's booking, or opens the one that's there" {
  tab = open_tab("/")
  drag(tab, "Library", 2040, "Library", 2041)
  expect form_slot(tab) == "20:00–21:00"
  drag(tab, "Library", 1500, "Library", 1501)
  expect tab.value("Title") == "Interviews" and form_slot(tab) == "14:00–16:30"

  // A booking's resetting opens it too, which helps when the booking is only a sliver.
  drag(tab, "Ivy", 1445, "Ivy", 1446)
  expect tab.value("Title") == "First aid course"
}

test "a booking is moved and stretched without its form" {
  tab = open_tab("/")
  drag(tab, "Library", 1500, "Fern", 1600)
  expect blocks(tab, "Library") == [] and resets(tab, "Fern") == ["25"]
  drag(tab, "Fern", 1727, "Fern", 1827)
  drag(tab, "Fern", 1503, "Fern", 1533)
  tab.reload()
  expect drawn_times(tab, "Fern", ".block") == [(930, 1100), (1530, 1830)]
}

test "a booking that's dropped where it won't fit isn't moved" {
  tab = open_tab("/")
  drag(tab, "Library", 1500, "Elm", 1500)
  expect reason(tab) == "“Design workshop” has Oak + Elm 13:30–15:30."
  tab.click("Cancel")
  expect blocks(tab, "Library") == ["Interviews"] and blocks(tab, "Elm") == []
}

test "Escape abandons a drag" {
  tab = open_tab("/")
  pull(tab, "Library", 1500, "Library", 1000)
  expect drawn_times(tab, "Library", ".block") == [(900, 1130)]
  tab.press("escape")
  tab.pointer_up()
  expect drawn_times(tab, "Library", ".block") == [(1400, 1630)] and tab.is_visible("New booking")
}

test "a finger opens a booking and then drags it, unless the touch is interrupted" {
  tab = open_tab("/")
  track = in_room("Library", ".track")
  tab.tap("Interviews, 14:00–16:30")
  for is_interrupted in [true, false] {
    expect form_slot(tab) == "14:00–16:30"
    tab.finger_down(track, pixels_to(tab, 1500), 20.0)
    tab.finger_move(track, pixels_to(tab, 1200), 20.0)
    if is_interrupted { tab.cancel_touch() } else { tab.finger_up() }
  }

  expect form_slot(tab) == "11:00–13:30"
}

test "a finger keeps hold of a booking as it passes over times where it won't fit" {
  tab = open_tab("/")
  track = in_room("Fern", ".track")
  tab.tap("Client call, 09:30–11:00")
  tab.finger_down(track, pixels_to(tab, 1000), 20.0)
  for (time, refused) in [(1300, 1), (1800, 0), (1900, 0)] {
    tab.finger_move(track, pixels_to(tab, time), 20.0)
    expect tab.count(css(".block.refused")) == refused
  }

  tab.finger_up()
  expect form_slot(tab) == "18:30–20:00"
}
