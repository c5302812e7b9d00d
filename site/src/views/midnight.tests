import test_tabs { BrowserTab, css, open_tab, wait }

with test_tabs

// From 09:00 on Monday to 00:10 on Tuesday.
const overnight = 15h + 10m

test "a page that's left on today turns with the date" {
  set_time_limit(120s)
  tab = open_tab("/")
  wait(overnight)
  expect tab.value("Day shown") == "2027-03-02"
  tab.click("Setup list")
  expect tab.texts(css(".setup-list hgroup p")) == ["Tuesday, March 2, 2027"]
}
