import test_tabs { BrowserTab, css, open_tab }
import ./steps { blocks, open_with, propose }

with test_tabs

fn form_warnings(tab: BrowserTab) -> List<Text> { tab.texts(css("form .caution")) }
fn told(tab: BrowserTab) -> Text { tab.texts(css("[data-kind=warning]")).join(" ") }

test "a setup that it's too late to make is warned of, and still saved" {
  set_time_limit(120s)
  tab = open_with([])
  propose(tab, "Briefing", "Great Hall", "09:30", "10:30", 100, "Theatre")
  warning = "The resetting for “Briefing” should have begun at 08:50."
  expect form_warnings(tab) == [warning]
  tab.click("Book")
  expect blocks(tab, "Great Hall") == ["Briefing"] and told(tab).contains(warning)
}
