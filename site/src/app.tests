import test_tabs { BrowserTab, css, open_blank_tab, open_tab, role }
import ./views/steps { blocks, drag, drawn_times, form_slot, in_room, lines_in, reason }

with test_tabs

fn draw(tab: BrowserTab, room: Str, from: Int, until: Int, title: Str, people: Int, layout: Str) {
  drag(tab, room, from, room, until)
  tab.type("Title", title)
  tab.type("Head count", "{people}")
  tab.click(role(:radio, layout))
}

test "the example in README.md runs as it's shown" {
  set_time_limit(120s)
  tab = open_tab("/")
  tab.click("Next day")
  draw(tab, "Oak", 900, 1000, "Quiz", 20, "Cabaret")
  expect tab.is_visible("It fits, with 15 min to reset from 08:45")
  tab.click("Book")
  for room in ["Great Hall", "Oak + Elm"] {
    expect drawn_times(tab, room, ".shade") == [(845, 1000)]
  }

  draw(tab, "Oak + Elm", 1015, 1115, "Talk", 70, "Theatre")
  expect drawn_times(tab, "Oak + Elm", ".block.refused") == [(1015, 1115)]
  expect reason(tab) == "This would need 30 minutes of resetting, but “Quiz” has Oak until 10:00."
  tab.click(css(".offer", text: "Oak + Elm 10:30–11:30 15 min later 90 seats"))
  for label in ["Book", "Setup list"] { tab.click(label) }
  expect tab.is_enabled("Print")
  tab.set_printing(true)
  expect lines_in(tab) == [
    "08:45 09:00 Oak Change Oak from theatre to cabaret Quiz Cabaret for 20, until 10:00",
    "10:00 10:30 Oak + Elm Open the Oak–Elm wall Change Oak from cabaret to theatre "
      + "Change Elm from classroom to theatre Talk Theatre for 70, until 11:30",
    "11:30 Morning Great Hall Close the Oak–Elm wall Change Elm from theatre to classroom Putting back",
  ]
}

test "the keys open and abandon a form, and leave typing alone" {
  tab = open_tab("/")
  tab.press("]")
  tab.press("n")
  tab.type("Title", "nt[")
  expect tab.value("Title") == "nt[" and tab.value("Day shown") == "2027-03-02"
  tab.press("escape")
  tab.click("Discard")
  expect tab.count(css(".block")) == 0
}

test "Undo turns to the day that it changes" {
  tab = open_tab("/")
  tab.click("Clear the sample day")
  tab.press("]")
  tab.press("ctrl+z")
  expect tab.value("Day shown") == "2027-03-01" and blocks(tab, "Oak") == ["Induction"]
}

test "on a phone, a tap starts a booking, and every screen fits" {
  tab = open_blank_tab()
  tab.add_touch_screen()
  tab.resize(360, 740)
  tab.visit("/")
  tab.finger_down(in_room("Library", ".track"), 113.0, 20.0)
  tab.finger_up()
  expect form_slot(tab) == "09:00–10:00" and not tab.overflows_horizontally(css(".editor"))
  for screen in ["Board", "Setup list", "Rooms"] {
    tab.click(role(:tab, screen))
    expect not tab.overflows_horizontally(css("html"))
  }
}

test "nothing panics when the page is used at random" {
  set_time_limit(120s)
  open_tab("/").run_random_steps(80)
}
