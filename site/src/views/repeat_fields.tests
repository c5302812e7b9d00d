import test_tabs { css }
import ../rules/training { with_training }
import ./series_steps { open_training, series_dates, stored, stored_diary }
import ./steps { drag }

with test_tabs

test "a meeting's form gives the pattern and the dates, and turns to any of them" {
  set_time_limit(120s)
  tab = open_training(with_training(), 9)
  expect tab.is_visible("Every week on Tuesday") and not tab.is_visible("Repeat")
  expect series_dates(tab) == [2, 9, 16, 23, 30].map(day => "Tue Mar {day}")
  tab.click("Tue Mar 23")
  expect tab.value("Day shown") == "2027-03-23"
  tab.type("Head count", "7")
  tab.click("Tue Mar 2")
  tab.click("Keep editing")
  expect tab.value("Date") == "2027-03-23" and tab.value("Head count") == "7"
  tab.click("Tue Mar 2")
  tab.click("Discard")
  expect tab.value("Date") == "2027-03-02" and tab.value("Head count") == "20"
  expect tab.texts(css("[aria-current=date]")) == ["Tue Mar 2"]
  expect stored_diary(tab) == with_training()
}

test "a drag or a change of date affects one meeting, which stays in its series" {
  set_time_limit(120s)
  tab = open_training(with_training(), 9)
  tab.type("Date", "2027-03-25")
  tab.click("Save")
  drag(tab, "Oak", 1030, "Oak", 1230)
  expect stored(tab, "Training").map(((day, it)) => (day, Int(it.slot.start)))
    == [(302, 600), (316, 600), (323, 600), (325, 720), (330, 600)]
  tab.click("Training, 12:00–13:00, repeats")
  expect series_dates(tab) == ["Tue Mar 2", "Tue Mar 16", "Tue Mar 23", "Thu Mar 25", "Tue Mar 30"]
}
