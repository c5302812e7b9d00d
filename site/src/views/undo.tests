import test_tabs { BrowserTab, css, open_tab }
import ./steps { blocks, book, propose }

with test_tabs

test "Undo doesn't take a half-filled form to another day" {
  set_time_limit(120s)
  tab = open_tab("/")
  book(tab, "Chess", "Library", "10:00", "11:00", 2, "Boardroom")
  tab.click("Next day")
  propose(tab, "Bridge", "Library", "10:00", "11:00", 4, "Boardroom")
  tab.click("Undo")
  expect tab.value("Day shown") == "2027-03-02"
  if each(true, false) {
    tab.click("Keep editing")
    tab.click("Book")
    expect tab.value("Day shown") == "2027-03-02" and blocks(tab, "Library") == ["Bridge"]
    tab.click("Today")
    expect blocks(tab, "Library") == ["Chess", "Interviews"]
  } else {
    tab.click("Discard")
    expect tab.value("Day shown") == "2027-03-01" and blocks(tab, "Library") == ["Interviews"]
    expect tab.count(css(".editor")) == 0
  }
}
