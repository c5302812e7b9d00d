import test_tabs { BrowserTab, css, role }
import ../rules/booking { Booking }
import ../rules/diary { Diary }
import ../rules/helpers { dawn, march, meeting, slot }
import ../rules/pattern { Pattern }
import ../rules/sample { oak, offices }
import ../rules/series { Request }
import ../rules/training { after, id_on, training, with_settled_training, with_training }
import ./series_steps { misfits, open_training, settled, stored, turn_to_training, verdict }
import ./steps { cautions, check_sending, drag, open_diary }

with test_tabs

fn trainings(tab: BrowserTab) -> List<Text> {
  stored(tab, "Training").map(((day, it)) => "{day} {offices().name(it.slot.room)} {it.people}")
}

fn propose_head_count(tab: BrowserTab, people: Int) {
  tab.type("Head count", "{people}")
  tab.click(role(:radio, "This and later ones"))
}

test "later ones keep their own rooms, and one that won't fit can be left as it was" {
  set_time_limit(120s)
  tab = open_training(with_settled_training(), 2)
  propose_head_count(tab, 22)
  expect settled(tab)[1] == "Tue Mar 9 30 min to reset Garden Suite, 10:00–11:00"
  tab.click("Save")
  expect trainings(tab) == ["302 Oak 22", "309 Garden Suite 22", "323 Oak 22", "330 Oak 22"]

  tab.click("Training, 10:00–11:00, repeats")
  propose_head_count(tab, 24)
  expect misfits(tab) == ["Tue Mar 9", "Garden Suite seats 22 as classroom, not 24."]
  expect tab.is_disabled("Save")
  expect tab.texts(css(".offer > :is(b, span)"))[..6].join(" ")
    == "Elm + Ash 10:00–11:00 Oak 10:05–11:05 Oak + Elm 10:15–11:15"
  is_left = each(true, false)
  tab.click(if is_left { "Leave Tue Mar 9 as it was" } else { css(".offer b", text: "Elm + Ash") })
  tab.click("Save")
  ninth = if is_left { "309 Garden Suite 22" } else { "309 Elm + Ash 24" }
  expect trainings(tab) == ["302 Oak 24", ninth, "323 Oak 24", "330 Oak 24"]
}

test "a save is for this one unless she chooses, and a drag or a new date undoes the choice" {
  set_time_limit(120s)
  tab = open_training(with_training(), 16)
  propose_head_count(tab, 5)
  match each(1, 2, 3) {
    1 => tab.click(role(:radio, "This one"))
    2 => drag(tab, "Oak", 1030, "Oak", 1230)
    else => tab.type("Date", "2027-03-17")
  }

  tab.click("Save")
  expect stored(tab, "Training").map(it => Int(it.1.people)) == [20, 20, 5, 20, 20]
}

test "on a phone, the choice has a row of its own, and a year of dates fits the screen" {
  set_time_limit(120s)
  tab = open_training(with_settled_training(), 2)
  tab.resize(360, 740)
  propose_head_count(tab, 24)
  tab.type("Last date", "2028-03-02")
  expect tab.bounding_box(css(".scope")).width == tab.bounding_box(css(".editor")).width
  expect not ["html", ".editor", ".settled"].any(it => tab.overflows_horizontally(css(it)))
  tab.click("Leave Tue Mar 9 as it was")
  tab.click("Save")
  expect tab.is_visible("Saved 51 meetings of “Training”.")
}

test "a change from a past meeting on warns about today's" {
  set_time_limit(120s)
  sunday = march(1).plus_days(-1) else panic("there was a Sunday")
  tab = open_diary(after(Diary(offices()), Request {
    ..training(),
    date: sunday,
    booking: Booking { ..training().booking, slot: slot(oak, 910, 1000) },
    pattern: Pattern { repeat: :weekdays, first: sunday, last: march(3) },
  }))

  tab.click("Previous day")
  tab.click("Training, 09:10–10:00, repeats")
  tab.click(role(:radio, "Cabaret"))
  expect cautions(tab) == [] and tab.is_checked(role(:radio, "This one"))
  tab.click(role(:radio, "This and later ones"))
  warnings: List<Text> = [
    "The resetting for “Training” should have begun at 08:55.",
    "The list now takes the old setup for “Training”, in Oak from 08:55, as not made.",
  ]
  check_sending(tab, "Save", "Saved 4 meetings of “Training”.", warnings)
}

test "the choice of later ones outlasts other last dates, and isn't itself a change" {
  set_time_limit(120s)
  tab = open_training(with_training(), 2)
  tab.click(role(:radio, "This and later ones"))
  for (last, heading, has_choice) in [
    ("2027-03-16", "2 meetings will be removed", false),
    ("", "Give a last date", true),
    ("2027-04-06", "All 6 dates fit", true),
    ("2027-03-30", "All 5 dates fit", true),
  ] {
    tab.type("Last date", last)
    expect verdict(tab) == heading and tab.is_visible(css(".scope")) == has_choice
  }

  expect tab.is_checked(role(:radio, "This and later ones"))
  tab.press("escape")
  expect not tab.is_visible("Keep editing") and tab.count(css(".editor")) == 0
}

test "a new title is in the reason for the open meeting's date, and not yet for a later one's" {
  set_time_limit(120s)
  var diary = with_training()
  for day in [2, 9] {
    diary.book(march(day), meeting(day, oak, 1110, 1200, :classroom))
  }

  tab = open_training(diary, 2)
  for label in ["Cabaret", "This and later ones"] { tab.click(role(:radio, label)) }
  tab.type("Title", "Course")
  expect tab.texts(css(".reason")) == [
    "“Meeting 2” at 11:10 would need 20 minutes of resetting, but “Course” has Oak until 11:00.",
    "“Meeting 9” at 11:10 would need 20 minutes of resetting, but “Training” has Oak until 11:00.",
  ]
}

test "a reason leaves a title with empty quotes alone, and names an early setup in full" {
  set_time_limit(120s)
  var diary = with_training()
  diary.book(march(2), meeting(1, oak, 800, 900, :classroom))
  diary.keep_setup(march(2), 1, id_on(2), dawn)
  diary.book(march(9), Booking { ..meeting(2, oak, 800, 900, :classroom), title: "Talk “”" })
  tab = open_training(diary, 2)
  tab.type("From", "08:00")
  tab.click(role(:radio, "This and later ones"))
  expect tab.texts(css(".reason"))
    == ["“Early setup for Training” has Oak 08:00–08:05.", "“Talk “”” has Oak 08:00–09:00."]
}

test "later ones take the equipment as a whole" {
  set_time_limit(120s)
  tab = open_training(with_training(), 16)
  tab.click("Video link")
  tab.click("Save")
  turn_to_training(tab, 2)
  for label in ["Screen", role(:radio, "This and later ones"), "Save"] { tab.click(label) }
  expect tab.is_visible("Saved 5 meetings of “Training”.")
  expect stored(tab, "Training").map(it => it.1.equipment == [:screen]) == List.filled(5, true)
}
