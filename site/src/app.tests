import test_tabs { css, open_blank_tab, open_tab, role }
import ./views/steps { blocks, form_slot, in_room }

with test_tabs

test "the keys open and abandon a form, and leave typing alone" {
  tab = open_tab("/")
  tab.press("]")
  tab.press("n")
  tab.type("Title", "nt[")
  expect tab.value("Title") == "nt[" and tab.value("Day shown") == "2027-03-02"
  tab.press("escape")
  tab.click("Discard")
  expect tab.count(css(".block")) == 0
}

test "Undo turns to the day that it changes" {
  tab = open_tab("/")
  tab.click("Clear the sample day")
  tab.press("]")
  tab.press("ctrl+z")
  expect tab.value("Day shown") == "2027-03-01" and blocks(tab, "Oak") == ["Induction"]
}

test "on a phone, a tap starts a booking, and every screen fits" {
  tab = open_blank_tab()
  tab.add_touch_screen()
  tab.resize(360, 740)
  tab.visit("/")
  tab.finger_down(in_room("Library", ".track"), 113.0, 20.0)
  tab.finger_up()
  expect form_slot(tab) == "09:00–10:00" and not tab.overflows_horizontally(css(".editor"))
  for screen in ["Board", "Setup list", "Rooms"] {
    tab.click(role(:tab, screen))
    expect not tab.overflows_horizontally(css("html"))
  }
}

test "nothing panics when the page is used at random" {
  set_time_limit(120s)
  open_tab("/").run_random_steps(80)
}
