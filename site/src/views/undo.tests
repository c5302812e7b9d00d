import test_tabs { BrowserTab, css, open_tab }
import ./steps { blocks, book, propose }

with test_tabs

test "Undo doesn't take a half-filled form to another day" {
  set_time_limit(120s)
  tab = open_tab("/")
  book(tab, "Chess", "Library", "10:00", "11:00", 2, "Boardroom")
  tab.click("Next day")
  propose(tab, "Bridge", "Library", "10:00", "11:00", 4, "Boardroom")
  tab.click("Undo")
  expect tab.value("Day shown") == "2027-03-02"
  if each(true, false) {
    tab.click("Keep editing")
    tab.click("Book")
    expect tab.value("Day shown") == "2027-03-02" and blocks(tab, "Library") == ["Bridge"]
    tab.click("Today")
    expect blocks(tab, "Library") == ["Chess", "Interviews"]
  } else {
    tab.click("Discard")
    expect tab.value("Day shown") == "2027-03-01" and blocks(tab, "Library") == ["Interviews"]
    expect tab.count(css(".editor")) == 0
  }
}

fn history(tab: BrowserTab) -> (Text?, Bool, Bool) {
  (tab.stored(:local, "diary"), tab.is_enabled("Undo"), tab.is_enabled("Redo"))
}

test "Undo and Redo ask just if they'd turn the day under unsaved work, and never move a form" {
  set_time_limit(120s)
  (command, would_turn, is_filled) = (each("Undo", "Redo"), each(true, false), each(true, false))
  tab = open_tab("/")
  tab.click("Clear the sample day")
  if command == "Redo" { tab.click("Undo") }
  if would_turn { tab.click("Next day") }
  tab.click("New booking")
  if is_filled { tab.type("Title", "Bridge") }
  before = history(tab)
  tab.click(command)
  expect tab.is_visible("Keep editing") == (would_turn and is_filled)
  if would_turn and is_filled {
    tab.click("Keep editing")
    expect history(tab) == before and tab.value("Date") == "2027-03-02"
    tab.click(command)
    tab.click("Discard")
  }

  expect history(tab).0 != before.0 and tab.value("Day shown") == "2027-03-01"
  expect tab.is_visible(css(".editor")) == not would_turn
}
