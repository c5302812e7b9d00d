import json
import test_tabs { BrowserTab, css, role }
import ../rules/booking { Booking }
import ../rules/diary { Diary }
import ../rules/helpers { diary_with, march, meeting, tight_day }
import ../rules/sample { oak, offices }
import ../rules/training { with_clashes }
import ./series_steps {
  days_of, misfits, propose_training, repeat, settled, stored, stored_diary, verdict,
}
import ./steps { blocks, check_sending, form_slot, lines_in, open_diary, propose, resets }

with test_tabs

test "a new or a saved booking becomes five meetings, in one step to undo" {
  set_time_limit(120s)
  tab = propose_training(Diary(offices()))
  was_saved = each(false, true)
  if was_saved {
    tab.type("Repeat", "Doesn't repeat")
    tab.click("Book")
    expect tab.count(css(".repeats")) == 0
    tab.click("Training, 10:00–11:00")
    repeat(tab, "Every week", "2027-03-30")
  }

  expect settled(tab) == [2, 9, 16, 23, 30].map(day => "Tue Mar {day} 15 min to reset")
  tab.click(if was_saved { "Save" } else { "Book" })
  expect days_of(tab, "Training") == [302, 309, 316, 323, 330]
  expect tab.is_visible("Training, 10:00–11:00, repeats") and tab.count(css(".repeats")) == 1
  tab.click("Undo")
  expect days_of(tab, "Training").size == if was_saved { 1 } else { 0 }
  tab.click("Redo")
  tab.click("Setup list")
  for day in [2, 9, 16, 23, 30] {
    tab.type("Day shown", "{march(day)}")
    expect lines_in(tab)[0].starts_with("09:45 10:00 Oak Change Oak from theatre to classroom")
  }
}

test "the form names the pattern, and refuses a last date that's missing, too near or too far" {
  set_time_limit(120s)
  tab = propose_training(Diary(offices()))
  for (how, last, expected) in [
    ("Every week", "", "Give a last date"),
    ("Every week", "2027-03-08", "That last date gives no second date"),
    ("Every two weeks", "2027-03-30", "All 3 dates fit"),
    ("Every weekday", "2028-03-02", "All 263 dates fit"),
    (
      "Every weekday",
      "2028-03-03",
      "The last date can be a year on at most, which is Thu Mar 2, 2028",
    ),
    ("Monthly", "2027-06-30", "All 4 dates fit"),
  ] {
    repeat(tab, how, last)
    expect verdict(tab) == expected and tab.is_enabled("Book") == expected.starts_with("All")
  }

  expect tab.is_visible("Monthly on the first Tuesday.")
  tab.type("Date", "2027-03-30")
  expect tab.is_visible("Monthly on the last Tuesday.")
  expect tab.texts(css(".settled b")) == ["Tue Mar 30", "Tue Apr 27", "Tue May 25", "Tue Jun 29"]
}

fn settle(tab: BrowserTab) {
  tab.click("Skip Tue Mar 16")
  tab.click(css(".misfits .offer b", text: "Garden Suite"))
}

test "booking waits until each date that won't fit is skipped or has a pick" {
  set_time_limit(120s)
  tab = propose_training(with_clashes())
  expect verdict(tab) == "2 of 5 dates won't fit" and tab.is_disabled("Book")
  expect misfits(tab) == [
    "Tue Mar 9",
    "This would need 20 minutes of resetting, but “Quiz” has Oak until 09:45.",
    "Tue Mar 16",
    "“Conference” has Great Hall 09:00–10:30.",
  ]
  tab.click("Alternatives for Tue Mar 16")
  expect tab.texts(css(".misfits .offer"))[1] == "Oak 10:55–11:55 55 min later 24 seats"
  settle(tab)
  expect verdict(tab) == "4 of 5 dates will be saved"
  expect settled(tab)[..2] == [
    "Tue Mar 9 30 min to reset Take back Garden Suite, 10:00–11:00",
    "Tue Mar 16 Skipped Take back",
  ]
  tab.click("Book")
  expect days_of(tab, "Training") == [302, 309, 323, 330]
  tab.type("Day shown", "2027-03-09")
  expect blocks(tab, "Garden Suite") == ["Training"] and resets(tab, "Garden Suite") == ["30"]
}

test "a change to anything but the title drops the picks, and keeps the skips" {
  set_time_limit(120s)
  tab = propose_training(with_clashes())
  settle(tab)
  tab.type("Title", "Course")
  expect tab.is_enabled("Book")
  for (field, value) in [
    ("Head count", "21"),
    ("Until", "11:30"),
    ("Last date", "2027-04-06"),
    ("Date", "2027-03-09"),
  ] {
    tab.type(field, value)
    expect misfits(tab)[0] == "Tue Mar 9" and settled(tab)[0] == "Tue Mar 16 Skipped Take back"
    tab.click(css(".misfits .offer b", text: "Garden Suite"))
  }

  // The board shows the pick for the form's own date, and a click on it changes nothing.
  tab.click("Course, 10:00–11:30")
  expect blocks(tab, "Garden Suite") == ["Course"]
    and settled(tab)[2] == "Tue Mar 23 15 min to reset"
  tab.click("Take back the choice for Tue Mar 16")
  expect misfits(tab)[0] == "Tue Mar 16" and tab.is_disabled("Book")
}

test "a double click settles one date, though the next then moves under the pointer" {
  set_time_limit(120s)
  tab = propose_training(Diary(offices()))
  tab.type("Head count", "30")

  // Asking about the layout moves this test to Chromium, where presses have a place.
  expect tab.bounding_box(css(".misfits")).height > 0.0
  tab.double_click(each("Skip Tue Mar 2", css(".misfits .offer b", text: "Elm + Ash")))
  expect verdict(tab) == "4 of 5 dates won't fit"
}

test "nothing is saved if another tab has just taken a room" {
  set_time_limit(120s)
  tab = propose_training(with_clashes())
  settle(tab)
  var theirs = with_clashes()
  theirs.book(march(23), meeting(3, oak, each(1000, 1100), 1200, :theatre))
  tab.store(:local, "diary", json.encode(theirs), is_heard: false)
  tab.click("Book")
  expect stored_diary(tab) == theirs and tab.has_text(css(".toast"), "Nothing was changed")
  expect misfits(tab)[0] == "Tue Mar 23" and tab.is_disabled("Book")
  expect not misfits(tab)[1].contains("“”")
}

test "today's overdue resetting is warned of, and the series is still booked" {
  set_time_limit(120s)
  tab = open_diary(diary_with([]))
  propose(tab, "Briefing", "Great Hall", "09:30", "10:30", 100, "Theatre")
  repeat(tab, "Every weekday", "2027-03-05")
  warning = "The resetting for “Briefing” should have begun at 08:50."
  check_sending(tab, "Book", "Saved 5 meetings of “Briefing”.", [warning])
  expect days_of(tab, "Briefing") == [301, 302, 303, 304, 305]
}

test "an offer for the whole series fills in the form, and the form says if there's none" {
  set_time_limit(120s)
  tab = propose_training(with_clashes())
  offers = css(".series-offers .offer > :is(b, span)")
  expect tab.texts(offers).join(" ")
    == "Garden Suite 10:00–11:00 Oak 10:55–11:55 Elm + Ash 11:10–12:10"
  tab.type("Head count", "61")
  expect tab.is_visible("No room has one time that fits on every date.")
  expect tab.is_visible("There's no other time or room for it on this day.")
  tab.type("Head count", "20")
  tab.click("Skip Tue Mar 16")
  expect tab.texts(offers).join(" ")
    == "Garden Suite 10:00–11:00 Elm + Ash 10:00–11:00 Oak 10:05–11:05"
  tab.click(css(".series-offers b", text: "Oak"))
  expect form_slot(tab) == "10:05–11:05" and tab.count(offers) == 0
  tab.click("Book")
  expect days_of(tab, "Training") == [302, 309, 323, 330]
}

test "a date's reason names the meeting by whatever its title now is" {
  set_time_limit(120s)
  party = Booking { ..meeting(1, oak, 1110, 1200, :cabaret), title: "Party" }
  tab = propose_training(diary_with([party], date: march(9)))
  for (typed, name) in [("Training", "Training"), ("Course", "Course"), ("", "Meeting")] {
    tab.type("Title", typed)
    expect misfits(tab) == [
      "Tue Mar 9",
      "“Party” at 11:10 would need 20 minutes of resetting, but “{name}” has Oak until 11:00.",
    ]
  }
}

test "a booking that can't leave its day is left there, outside the series that it starts" {
  set_time_limit(120s)
  tab = open_diary(diary_with(tight_day(), date: march(2)))
  tab.click("Next day")
  tab.click("Quiz, 09:00–10:00")
  tab.type("Date", "2027-03-03")
  expect verdict(tab) == "It can't leave Mar 2" and tab.is_disabled("Save")
  expect tab.count(css(".offer")) == 0
  repeat(tab, "Every week", "2027-03-17")
  expect verdict(tab) == "1 of 3 dates won't fit" and misfits(tab)[0] == "Wed Mar 3"
  expect tab.texts(css(".misfits button")) == ["Leave as it was"]
  tab.click("Leave Wed Mar 3 as it was")
  tab.click("Save")
  expect stored(tab, "Quiz").map(((day, it)) => (day, it.series is not none))
    == [(302, false), (310, true), (317, true)]
}
