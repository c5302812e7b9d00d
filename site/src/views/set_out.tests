import test_tabs { BrowserTab, css, open_tab }
import ./steps { lines_in, remove, resets }

with test_tabs

fn later_resets(tab: BrowserTab) -> List<Text> {
  ["Oak", "Ash", "Oak + Elm"].map(room => resets(tab, room).join(""))
}

test "a late cancellation doesn't forget that the room is set out" {
  set_time_limit(120s)
  tab = open_tab("/")
  remove(tab, "All-hands, 09:00–10:30")
  expect later_resets(tab) == ["25", "25", "45"]
  tab.click("Yes, keep its setup")
  expect later_resets(tab) == ["25", "25", "45"]
  expect tab.is_visible("Setup kept from All-hands, 09:00–09:05")
  tab.click("Setup list")
  list = lines_in(tab).join("\n")
  expect list.contains("11:00 Oak Close the Oak–Elm wall")
  expect list.contains("11:15 Ash Close the Elm–Ash wall")
  expect list.contains("Theatre, setup only, until 09:05") and not list.contains("for 1,")
  tab.click("Board")
  tab.click("Undo")
  remove(tab, "All-hands, 09:00–10:30")
  tab.click("No, just remove it")
  expect later_resets(tab) == ["15", "", "50"]
}
