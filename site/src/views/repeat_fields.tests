import test_tabs { css, open_tab, role }
import ../rules/helpers { day_of, meeting }
import ../rules/sample { oak }
import ../rules/training { with_training }
import ./series_steps {
  misfits, open_training, repeat, series_dates, settled, stored, stored_diary, verdict,
}
import ./steps { drag, pull }

with test_tabs

test "a meeting's form gives the pattern and the dates, and turns to any of them" {
  set_time_limit(120s)
  tab = open_training(with_training(), 9)
  expect tab.is_visible("Every week on Tuesday") and not tab.is_visible("Repeat")
  expect series_dates(tab) == [2, 9, 16, 23, 30].map(day => "Tue Mar {day}")
  tab.click("Tue Mar 23")
  expect tab.value("Day shown") == "2027-03-23"
  tab.type("Head count", "7")
  tab.click("Tue Mar 2")
  tab.click("Keep editing")
  expect tab.value("Date") == "2027-03-23" and tab.value("Head count") == "7"
  tab.click("Tue Mar 2")
  tab.click("Discard")
  expect tab.value("Date") == "2027-03-02" and tab.value("Head count") == "20"
  expect tab.texts(css("[aria-current=date]")) == ["Tue Mar 2"]
  expect stored_diary(tab) == with_training()
}

test "a drag or a change of date affects one meeting, which stays in its series" {
  set_time_limit(120s)
  tab = open_training(with_training(), 9)
  tab.type("Date", "2027-03-25")
  tab.click("Save")
  drag(tab, "Oak", 1030, "Oak", 1230)
  expect stored(tab, "Training").map(((day, it)) => (day, Int(it.slot.start)))
    == [(302, 600), (316, 600), (323, 600), (325, 720), (330, 600)]
  tab.click("Training, 12:00–13:00, repeats")
  expect series_dates(tab) == ["Tue Mar 2", "Tue Mar 16", "Tue Mar 23", "Thu Mar 25", "Tue Mar 30"]
}

test "a meeting keeps its mark while it's dragged" {
  tab = open_training(with_training(), 9)
  if each(true, false) { tab.click("Cancel") }
  pull(tab, "Oak", 1030, "Oak", 1230)
  expect tab.is_visible("Training, 12:00–13:00, repeats")
}

test "a later last date adds meetings with the form's details, once their clashes are settled" {
  set_time_limit(120s)
  var diary = with_training()
  diary.book(day_of(2027, 4, 6), meeting(1, oak, 900, 1200, :theatre))
  tab = open_training(diary, 23)
  for (last, why) in [
    ("", "Give a last date"),
    ("2027-03-31", "That last date adds no meeting after Tue Mar 30"),
    ("2027-04-05", "That last date adds no meeting after Tue Mar 30"),
    ("2028-03-24", "The last date can be a year on at most, which is Thu Mar 23, 2028"),
    ("2027-04-06", "1 of 2 dates won't fit"),
  ] {
    tab.type("Last date", last)
    expect verdict(tab) == why and tab.is_disabled("Save")
  }

  expect misfits(tab)[0] == "Tue Apr 6" and tab.is_visible("For this meeting and the new ones")
  tab.click("Skip Tue Apr 6")
  expect verdict(tab) == "At least one date has to be left" and tab.is_disabled("Save")
  tab.type("Last date", "2027-04-13")
  tab.type("Head count", "5")
  expect settled(tab)[1..] == ["Tue Mar 23 15 min to reset", "Tue Apr 13 New 15 min to reset"]
  (scope, on_the_30th) = each(("This one", 20), ("This and later ones", 5))
  tab.click(role(:radio, scope))
  tab.click("Save")
  expect stored(tab, "Training").map(((day, it)) => (day, Int(it.people)))
    == [(302, 20), (309, 20), (316, 20), (323, 5), (330, on_the_30th), (413, 5)]
  tab.click("Undo")
  expect stored_diary(tab) == diary
}

test "a form that was open before another tab made it repeat leaves its meeting in the series" {
  set_time_limit(120s)
  (one, two) = (open_tab("/"), open_tab("/"))
  for tab in [one, two] { tab.click("Interviews, 14:00–16:30") }
  repeat(two, "Every week", "2027-03-08")
  two.click("Save")
  one.type("Head count", "5")
  one.click("Save")
  one.click("Replace it")
  expect stored(one, "Interviews").map(((_, it)) => (Int(it.people), it.series is not none))
    == [(5, true), (4, true)]
}

test "nothing panics when a series is used at random" {
  set_time_limit(120s)
  open_training(with_training(), 9).run_random_steps(60)
}
