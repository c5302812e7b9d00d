import test_tabs { BrowserTab, css, open_tab, wait }
import ./steps { propose }

with test_tabs

fn in_great_hall(selector: Str) -> Text { css("figure:first-child {selector}") }
fn captions(tab: BrowserTab) -> List<Text> { tab.texts(in_great_hall("figcaption div")) }

// The open walls, the chairs, and the chairs that someone is in.
fn drawn(tab: BrowserTab) -> List<Int> {
  [".wall.open", "circle", ".taken"].map(selector => tab.count(in_great_hall(selector)))
}

test "the plan follows the walls, the furniture and the people through the day" {
  tab = open_tab("/")
  expect captions(tab) == ["Great Hall All-hands · 120"] and drawn(tab) == [2, 130, 120]
  tab.type("Time of the plan", "630")
  expect captions(tab) == ["Great Hall Free · Theatre"] and drawn(tab) == [2, 130, 0]
  tab.type("Time of the plan", "635")
  expect captions(tab) == ["Oak Resetting for Induction", "Elm + Ash Free · Theatre"]
  expect drawn(tab) == [1, 24 + 80, 0]
  tab.type("Time of the plan", "840")
  expect captions(tab) == ["Oak + Elm Design workshop · 48", "Ash Free · Boardroom"]
  expect drawn(tab) == [1, 54 + 14, 48] and tab.is_visible("Plan at 14:00")
}

test "the plan shows the open booking, but only if it fits" {
  tab = open_tab("/")
  propose(tab, "Chat", "Ash", "14:00", "15:00", 9, "U-shape")
  expect captions(tab) == ["Oak + Elm Design workshop · 48", "Ash Chat · 9"]
  tab.type("Room", "Great Hall")
  expect captions(tab) == ["Oak + Elm Design workshop · 48", "Ash Free · Boardroom"]
}

test "the day plays until it's paused or over" {
  tab = open_tab("/")
  tab.click("Play the day")
  wait(1s)
  tab.click("Play the day")
  paused = tab.value("Time of the plan")
  wait(1s)
  expect paused != "540" and tab.value("Time of the plan") == paused
  tab.type("Time of the plan", "1200")
  tab.click("Play the day")
  wait(3s)
  expect tab.is_visible("Plan at 21:00")
}
