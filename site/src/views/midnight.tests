import test_tabs { BrowserTab, css, open_tab, wait }
import ./steps { blocks, propose, pull, remove }

with test_tabs

// From 09:00 on Monday to 00:10 on Tuesday.
const overnight = 15h + 10m

test "a page that's left on today turns with the date" {
  set_time_limit(120s)
  tab = open_tab("/")
  wait(overnight)
  expect tab.value("Day shown") == "2027-03-02"
  tab.click("Setup list")
  expect tab.texts(css(".setup-list hgroup p")) == ["Tuesday, March 2, 2027"]
}

test "at each midnight, the page turns just if it's showing the day that ends" {
  set_time_limit(120s)
  (left_on, on_tuesday, on_wednesday) = each(
    ("2027-02-28", "2027-02-28", "2027-02-28"),
    ("2027-03-01", "2027-03-02", "2027-03-03"),
    ("2027-03-02", "2027-03-02", "2027-03-03"),
    ("2027-03-05", "2027-03-05", "2027-03-05"),
  )
  tab = open_tab("/")
  tab.type("Day shown", left_on)
  tab.click("Setup list")
  wait(overnight)
  expect tab.value("Day shown") == on_tuesday
  wait(24h)
  expect tab.value("Day shown") == on_wednesday

  // She can still go back a day, and stay there.
  tab.click("Previous day")
  wait(1m)
  expect tab.value("Day shown") < on_wednesday
}

type Work = booking_form | hall_form | removal_question | discard_question | drag

test "the turn waits for each kind of unfinished work, and leaves the day under it alone" {
  set_time_limit(120s)
  tab = open_tab("/")
  work = each(Work.all)
  match work {
    :booking_form | :discard_question => {
      propose(tab, "Chess", "Fern", "19:00", "20:00", 2, "Boardroom")
      if work == :discard_question { tab.press("escape") }
    }
    :hall_form => for label in ["Rooms", "Edit Library"] { tab.click(label) }
    :removal_question => remove(tab, "All-hands, 09:00–10:30")
    :drag => pull(tab, "Library", 1500, "Library", 1600)
  }

  wait(overnight)
  expect tab.value("Day shown") == "2027-03-01"
  if work != :hall_form { expect blocks(tab, "Oak") == ["Induction"] }
  match work {
    :booking_form | :hall_form => tab.click("Cancel")
    :discard_question => tab.click("Discard")
    :removal_question => tab.click("Yes, keep its setup")
    :drag => tab.pointer_up()
  }

  expect tab.value("Day shown") == "2027-03-02"
  if work is :removal_question | :drag {
    expect tab.count(css(".block")) == 0
    tab.click("Previous day")
    expect tab.is_visible(
      if work == :drag {
        "Interviews, 15:00–17:30"
      } else {
        "Setup kept from All-hands, 09:00–09:05"
      }
    )
  }
}
