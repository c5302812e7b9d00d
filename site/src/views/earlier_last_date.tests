// Ending a series sooner, from the form.
import json
import test_tabs { BrowserTab, css, open_tab, role }
import ../rules/booking { Booking }
import ../rules/helpers { dawn, diary_with, march, meeting, slot }
import ../rules/sample { oak }
import ../rules/training { id_on, with_settled_training, with_training, with_weekly_quiz }
import ./series_steps {
  days_of, open_training, repeat, stored, stored_diary, turn_to_training, verdict,
}
import ./steps { open_diary, propose, reason, resets, setup_in }

with test_tabs

fn going(tab: BrowserTab) -> List<Text> { tab.texts(css(".going b")) }

fn last_date_from(tab: BrowserTab, day: Int) -> Text {
  turn_to_training(tab, day)
  last = tab.value("Last date")
  tab.click("Cancel")
  last
}

test "an earlier last date removes the meetings after it, in one step to undo" {
  set_time_limit(120s)
  tab = open_training(with_training(), 2)
  tab.click(role(:radio, each("This one", "This and later ones")))
  tab.type("Last date", "2027-03-16")
  expect verdict(tab) == "2 meetings will be removed" and tab.count(css(".scope")) == 0
  expect tab.texts(css(".going li"))
    == ["Tue Mar 23 Oak, 10:00–11:00", "Tue Mar 30 Oak, 10:00–11:00"]
  tab.click("Save and remove 2 meetings")
  expect tab.is_visible("Removed 2 meetings of “Training”. The series now ends on Tue Mar 16.")
  expect days_of(tab, "Training") == [302, 309, 316] and tab.count(css(".editor")) == 0
  for day in [2, 9, 16] { expect last_date_from(tab, day) == "2027-03-16" }
  tab.click("Undo")
  expect stored_diary(tab) == with_training() and last_date_from(tab, 2) == "2027-03-30"
  tab.click("Redo")
  tab.reload()
  expect days_of(tab, "Training") == [302, 309, 316] and last_date_from(tab, 2) == "2027-03-16"
}

test "an earlier last date is in a backup" {
  set_time_limit(120s)
  old_tab = open_training(with_training(), 2)
  old_tab.type("Last date", "2027-03-16")
  for label in ["Save and remove 2 meetings", "More", "Download a backup"] { old_tab.click(label) }
  tab = open_tab("/", browser: "another")
  tab.add_file("backup.json", "application/json", old_tab.downloads()[0].text().bytes)
  tab.click("More")
  tab.type(css("input[type=file]"), "backup.json")
  expect days_of(tab, "Training") == [302, 309, 316] and last_date_from(tab, 9) == "2027-03-16"
}

test "Cancel removes nothing, and the last date needn't be one of the pattern's" {
  set_time_limit(120s)
  tab = open_training(with_training(), 9)
  tab.type("Last date", "2027-03-29")
  expect going(tab) == ["Tue Mar 30"] and tab.is_enabled("Save and remove 1 meeting")
  tab.press("escape")
  tab.click("Keep editing")
  tab.click("Cancel")
  expect stored_diary(tab) == with_training()
  turn_to_training(tab, 9)
  tab.type("Last date", "2027-03-18")
  tab.click("Save and remove 2 meetings")
  expect days_of(tab, "Training") == [302, 309, 316] and last_date_from(tab, 9) == "2027-03-18"
}

test "the meetings that go are those that are now after the last date" {
  set_time_limit(120s)
  var diary = with_training()
  for (from, to) in [(9, 25), (30, 12)] {
    diary.move_to(march(to), copy diary.on(march(from))[0], dawn)
  }

  tab = open_training(diary, 2)
  tab.type("Last date", "2027-03-16")
  expect going(tab) == ["Tue Mar 23", "Thu Mar 25"]
  tab.click("Save and remove 2 meetings")
  expect days_of(tab, "Training") == [302, 312, 316]
}

test "the open meeting goes too, if it's after the last date" {
  set_time_limit(120s)
  tab = open_training(with_training(), 23)
  tab.type("Last date", "2027-03-20")
  expect going(tab) == ["Tue Mar 23", "Tue Mar 30"]
  tab.click("Save and remove 2 meetings")
  expect days_of(tab, "Training") == [302, 309, 316] and tab.count(css(".editor")) == 0
}

test "an earlier last date can't remove a meeting before the open one" {
  set_time_limit(120s)
  tab = open_training(with_training(), 30)
  tab.type("Last date", "2027-03-10")
  expect verdict(tab) == "That last date would remove an earlier meeting"
  expect reason(tab)
    == "The first to go would be on Tue Mar 16, at 10:00. Open that one to end the series from there."
  expect going(tab) == [] and tab.is_disabled("Save")
  tab.press_in("Last date", "enter")
  expect stored_diary(tab) == with_training()
  tab.type("Last date", "2027-03-23")
  expect going(tab) == ["Tue Mar 30"]
  tab.click("Cancel")
  turn_to_training(tab, 16)
  tab.type("Last date", "2027-03-10")
  tab.click("Save and remove 3 meetings")
  expect days_of(tab, "Training") == [302, 309]
}

test "a meeting on the open one's day is earlier if it starts first" {
  set_time_limit(120s)
  var diary = with_training()
  (start, is_earlier) = each((800, true), (1400, false))
  moved = Booking { ..diary.on(march(30))[0], slot: slot(oak, start, start + 100) }
  diary.move_to(march(23), moved, dawn)
  tab = open_training(diary, 23)
  tab.type("Last date", "2027-03-16")
  expect reason(tab).contains("on Tue Mar 23, at 08:00") == is_earlier
  expect going(tab).size == if is_earlier { 0 } else { 2 }
}

test "a booking that followed a removed meeting has its resetting worked out again" {
  set_time_limit(120s)
  var diary = with_training()
  party = Booking { ..meeting(1, oak, 1400, 1500, :cabaret, people: 20), title: "Party" }
  diary.book(march(30), party)
  tab = open_training(diary, 30)
  expect resets(tab, "Oak") == ["15", "20"]
  turn_to_training(tab, 2)
  tab.type("Last date", "2027-03-23")
  tab.click("Save and remove 1 meeting")
  tab.type("Day shown", "2027-03-30")
  expect stored_diary(tab).on(march(30)) == [party] and resets(tab, "Oak") == ["15"]
}

test "an earlier last date has to leave a meeting, and is a change of its own" {
  set_time_limit(120s)
  tab = open_training(with_training(), 2)
  tab.type("Last date", "2027-03-01")
  expect verdict(tab) == "That last date would leave no meeting" and tab.is_disabled("Save")
  expect reason(tab) == "The series' first is on Tue Mar 2."
  tab.type("Last date", "2027-03-02")
  for (field, changed, original) in [
    ("Head count", "22", "20"),
    ("Head count", "", "20"),
    ("Title", "Course", "Training"),
    ("Room", "Library", "Oak"),
    ("Date", "2027-03-01", "2027-03-02"),
  ] {
    tab.type(field, changed)
    expect verdict(tab) == "Save your other changes first" and tab.is_disabled("Save")
    expect reason(tab)
      == "An earlier last date is a change of its own. Put it back to Tue Mar 30 to save the rest."
    tab.type(field, original)
  }

  tab.click("Save and remove 4 meetings")
  expect days_of(tab, "Training") == [302]
}

test "if no meeting is after it, only the last date changes" {
  set_time_limit(120s)
  tab = open_training(with_training(), 23)
  tab.click("Remove")
  tab.click("Remove this and later ones")
  turn_to_training(tab, 2)
  expect tab.value("Last date") == "2027-03-30"
  tab.type("Last date", "2027-03-16")
  expect verdict(tab) == "No meetings will be removed" and going(tab) == []
  tab.click("Save")
  expect tab.is_visible("No meetings were removed. The series now ends on Tue Mar 16.")
  expect days_of(tab, "Training") == [302, 309, 316] and last_date_from(tab, 2) == "2027-03-16"
  tab.click("Undo")
  expect days_of(tab, "Training") == [302, 309, 316] and last_date_from(tab, 2) == "2027-03-30"
}

test "on a phone, a year of weekdays can be cut to four months" {
  set_time_limit(120s)
  tab = open_diary(diary_with([]))
  tab.click("Next day")
  propose(tab, "Stand-up", "Library", "08:00", "08:30", 6, "Boardroom")
  repeat(tab, "Every weekday", "2028-03-02")
  tab.click("Book")
  tab.resize(360, 740)
  tab.press_in("Stand-up, 08:00–08:30, repeats", "enter")
  tab.type("Last date", "2027-06-30")
  expect verdict(tab) == "176 meetings will be removed" and going(tab).size == 176
  expect going(tab)[0] == "Thu Jul 1" and going(tab)[175] == "Thu Mar 2, 2028"
  expect not ["html", ".editor", ".going"].any(it => tab.overflows_horizontally(css(it)))
  expect tab.bounding_box(css(".going")).height < 300.0
  tab.click("Save and remove 176 meetings")
  tab.press_in("Stand-up, 08:00–08:30, repeats", "enter")
  expect tab.is_visible("87 meetings in this series") and tab.value("Last date") == "2027-06-30"
}

test "early setups go with the meetings that an earlier last date removes" {
  set_time_limit(120s)
  var diary = with_training()
  for day in [16, 23] {
    diary.book(march(day), meeting(day, oak, 800, 900, :classroom))
    diary.keep_setup(march(day), day, id_on(day), dawn)
  }

  tab = open_training(diary, 2)
  tab.type("Last date", "2027-03-16")
  tab.click("Save and remove 2 meetings")
  expect days_of(tab, "Early setup") == [316]
  expect tab.has_text(css(".toast"), "“Early setup for Training” is no longer needed")
  tab.click("Undo")
  expect stored_diary(tab) == diary
}

test "an earlier last date that would rush another booking asks first" {
  set_time_limit(120s)
  tab = open_diary(with_weekly_quiz())
  tab.click("Next day")
  tab.click("Quiz, 09:00–10:00, repeats")
  tab.type("Last date", "2027-03-02")
  tab.click("Save and remove 2 meetings")
  expect tab.texts(css(".rushed li")) == ["Tue Mar 9: “Lunch” at 11:00"]
  tab.click("Don't remove any")
  expect stored_diary(tab) == with_weekly_quiz()
  tab.click("Save and remove 2 meetings")
  tab.click("Remove, and keep those setups")
  expect tab.is_visible(
    "Removed 2 meetings of “Quiz”, and kept 1 setup. The series now ends on Tue Mar 2."
  )
  expect days_of(tab, "Quiz") == [302] and days_of(tab, "Early setup") == [309]
  tab.click("Undo")
  expect stored_diary(tab) == with_weekly_quiz()
}

test "a last date of yesterday asks whether today's room has been set out" {
  set_time_limit(120s)
  tab = open_diary(diary_with([]))
  tab.click("Previous day")
  propose(tab, "Briefing", "Great Hall", "09:30", "10:30", 100, "Theatre")
  repeat(tab, "Every weekday", "2027-03-05")
  tab.click("Book")
  tab.click("Briefing, 09:30–10:30, repeats")
  tab.type("Last date", "2027-02-28")
  tab.click("Save and remove 5 meetings")
  tab.click("Yes, keep its setup")
  tab.click("Today")
  expect setup_in(tab, "Great Hall", :theatre) == "Setup kept from Briefing, 09:30–09:35"
  expect days_of(tab, "Briefing") == []
}

test "another tab's change is listed if it's heard in time, and otherwise nothing is removed" {
  set_time_limit(120s)
  tab = open_training(with_training(), 2)
  tab.type("Last date", "2027-03-16")
  var theirs = with_training()
  theirs.move_to(march(25), copy theirs.on(march(9))[0], dawn)
  theirs.book(march(2), Booking { ..theirs.on(march(2))[0], people: 5 })
  is_heard = each(true, false)
  tab.store(:local, "diary", json.encode(theirs), is_heard)
  if not is_heard {
    tab.click("Save and remove 2 meetings")
    expect stored_diary(tab) == theirs and tab.has_text(css(".toast"), "Nothing was changed")
  }

  expect going(tab) == ["Tue Mar 23", "Thu Mar 25", "Tue Mar 30"]
  tab.click("Save and remove 3 meetings")
  expect stored(tab, "Training").map(((day, it)) => (day, Int(it.people))) == [(302, 5), (316, 20)]
}

test "an earlier last date can be more than a year after the open meeting" {
  set_time_limit(120s)
  tab = open_training(with_training(), 30)
  tab.type("Last date", "2028-03-30")
  tab.click("Save")
  turn_to_training(tab, 2)
  tab.type("Last date", "2028-03-21")
  expect going(tab) == ["Tue Mar 28, 2028"] and tab.is_enabled("Save and remove 1 meeting")
}

test "a later last date brings back what was cut off, and says that a skipped date stays out" {
  set_time_limit(120s)
  tab = open_training(with_settled_training(), 2)
  tab.type("Last date", "2027-03-09")
  tab.click("Save and remove 2 meetings")
  tab.reload()
  turn_to_training(tab, 2)
  left_out = "This leaves out 1 date whose meeting was skipped, removed or moved."
  for (last, heading, why) in [
    ("2027-03-15", "That last date adds no meeting after Tue Mar 9", ""),
    ("2027-03-16", "That last date adds no meeting after Tue Mar 9", left_out),
    ("2027-03-30", "All 3 dates fit", left_out),
  ] {
    tab.type("Last date", last)
    expect verdict(tab) == heading and reason(tab) == why
  }

  tab.click("Save")
  expect days_of(tab, "Training") == [302, 309, 323, 330] and last_date_from(tab, 2) == "2027-03-30"
}
