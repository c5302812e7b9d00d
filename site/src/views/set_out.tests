import test_tabs { BrowserTab, css, open_tab, wait }
import ./steps { book, lines_in, remove, resets, setup_in }

with test_tabs

fn later_resets(tab: BrowserTab) -> List<Text> {
  ["Oak", "Ash", "Oak + Elm"].map(room => resets(tab, room).join(""))
}

test "a late cancellation doesn't forget that the room is set out" {
  set_time_limit(120s)
  tab = open_tab("/")
  remove(tab, "All-hands, 09:00–10:30")
  expect later_resets(tab) == ["25", "25", "45"]
  tab.click("Yes, keep its setup")
  expect later_resets(tab) == ["25", "25", "45"]
  expect tab.is_visible("Setup kept from All-hands, 09:00–09:05")
  tab.click("Setup list")
  list = lines_in(tab).join("\n")
  expect list.contains("11:00 Oak Close the Oak–Elm wall")
  expect list.contains("11:15 Ash Close the Elm–Ash wall")
  expect list.contains("Theatre, setup only, until 09:05") and not list.contains("for 1,")
  tab.click("Board")
  tab.click("Undo")
  remove(tab, "All-hands, 09:00–10:30")
  tab.click("No, just remove it")
  expect later_resets(tab) == ["15", "", "50"]
}

// How long after 09:00 each one's resetting begins, if it has any.
table Sample | label: Str                   | minutes_to_reset: Int? {
  all_hands  | "All-hands, 09:00–10:30"     | -40
  call       | "Client call, 09:30–11:00"   | none
  induction  | "Induction, 11:00–12:30"     | 95
  budget     | "Budget review, 11:15–13:00" | 110
  dinner     | "Awards dinner, 18:00–20:30" | 510
}

// When and where each line of the list starts, and all that it moves.
fn work(tab: BrowserTab) -> List<Text> {
  tab.click("Setup list")
  found = tab.texts(css(".setup-list tbody :is(b, li)"))
  tab.click("Board")
  found.filter(it => not it.starts_with("Check the equipment"))
}

test "a removal asks just if its resetting has begun, and a yes leaves all the work as it was" {
  set_time_limit(120s)
  (booking, waited) = (each(Sample.all), each(0, 95))
  tab = open_tab("/")
  before = work(tab)
  wait(1m * waited)
  remove(tab, booking.label)
  has_begun = booking.minutes_to_reset is some(minutes) and minutes <= waited
  expect tab.is_visible("Has the room been set out?") == has_begun
  if has_begun {
    tab.click("Yes, keep its setup")
    tab.reload()
    expect work(tab) == before
  }

  expect not tab.is_visible(booking.label)
}

test "she can back out of the question" {
  tab = open_tab("/")
  remove(tab, "All-hands, 09:00–10:30")
  if each(true, false) { tab.click("Don't remove it") } else { tab.press("escape") }
  expect not tab.is_visible("Has the room been set out?") and tab.is_disabled("Undo")
  expect tab.value("Title") == "All-hands"
}

test "a kept setup is drawn with nobody in it, and removing it asks too" {
  set_time_limit(120s)
  tab = open_tab("/")
  remove(tab, "All-hands, 09:00–10:30")
  tab.click("Yes, keep its setup")
  expect tab.is_visible("Removed “All-hands”, and kept its setup.")
  expect setup_in(tab, "Great Hall", :theatre) == "Setup kept from All-hands, 09:00–09:05"
  expect tab.texts(css("figcaption div"))[0] == "Great Hall Setup kept from All-hands"
  expect tab.count(css(".plan .wall.open")) == 2 and tab.count(css(".plan .taken")) == 0
  remove(tab, "Setup kept from All-hands, 09:00–09:05")
  tab.click("Yes, keep this setup")
  expect later_resets(tab) == ["25", "25", "45"]
  tab.click("Remove")
  tab.click("No, just remove it")
  expect later_resets(tab) == ["15", "", "50"]
}

test "a setup has no words in it, unless it has been stretched to hold them" {
  tab = open_tab("/")
  remove(tab, "All-hands, 09:00–10:30")
  tab.click("Yes, keep its setup")
  expect tab.texts(css(".block.setup")) == [""]
  tab.press_in("Setup kept from All-hands, 09:00–09:05", "enter")
  tab.type("Until", "10:30")
  tab.click("Save")
  expect tab.texts(css(".block.setup")) == ["Setup kept from All-hands Setup · Theatre"]
}

test "only today's bookings are asked about" {
  set_time_limit(120s)
  tab = open_tab("/")
  tab.click(each("Previous day", "Next day"))
  book(tab, "Quiz", "Oak", "08:00", "10:00", 6, "Cabaret")
  remove(tab, "Quiz, 08:00–10:00")
  expect tab.count(css(".block")) == 0
}

test "a question that another tab has settled doesn't come back" {
  set_time_limit(120s)
  (one, two) = (open_tab("/"), open_tab("/"))
  for tab in [one, two] { remove(tab, "All-hands, 09:00–10:30") }
  two.click("No, just remove it")
  two.click("Undo")
  expect not one.is_visible("Has the room been set out?")
}
