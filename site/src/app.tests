import test_tabs { css, open_tab }
import ./views/steps { blocks }

with test_tabs

test "the keys open and abandon a form, and leave typing alone" {
  tab = open_tab("/")
  tab.press("]")
  tab.press("n")
  tab.type("Title", "nt[")
  expect tab.value("Title") == "nt[" and tab.value("Day shown") == "2027-03-02"
  tab.press("escape")
  tab.click("Discard")
  expect tab.count(css(".block")) == 0
}

test "Undo turns to the day that it changes" {
  tab = open_tab("/")
  tab.click("Clear the sample day")
  tab.press("]")
  tab.press("ctrl+z")
  expect tab.value("Day shown") == "2027-03-01" and blocks(tab, "Oak") == ["Induction"]
}

test "nothing panics when the page is used at random" {
  set_time_limit(120s)
  open_tab("/").run_random_steps(80)
}
