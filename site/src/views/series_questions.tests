import json
import test_tabs { BrowserTab, css, open_tab }
import ../rules/helpers { dawn, diary_with, march, meeting }
import ../rules/sample { oak }
import ../rules/training { id_on, with_training, with_weekly_quiz }
import ./series_steps { days_of, open_training, repeat, stored_diary, turn_to_training }
import ./steps { open_diary, propose, remove, resets, setup_in }

with test_tabs

test "removing goes by where the meetings now are, and an extension brings none back" {
  set_time_limit(120s)
  tab = open_training(with_training(), 9)
  tab.type("Date", "2027-03-25")
  tab.click("Save")
  tab.type("Day shown", "2027-03-23")
  remove(tab, "Training, 10:00–11:00, repeats")
  expect tab.texts(css(".later li")) == ["Thu Mar 25", "Tue Mar 30"]
  tab.click("Remove this and later ones")
  expect days_of(tab, "Training") == [302, 316]
  turn_to_training(tab, 16)
  tab.type("Last date", "2027-04-13")
  tab.click("Save")
  expect days_of(tab, "Training") == [302, 316, 406, 413]
}

test "one meeting can go alone, and early setups go with whichever are removed" {
  set_time_limit(120s)
  var diary = with_training()
  for day in [16, 23, 30] {
    diary.book(march(day), meeting(day, oak, 800, 900, :classroom))
    diary.keep_setup(march(day), day, id_on(day), dawn)
  }

  tab = open_training(diary, 16)
  tab.click("Remove")
  tab.click("Remove this one")
  expect days_of(tab, "Training") == [302, 309, 323, 330]
    and days_of(tab, "Early setup") == [323, 330]
  tab.type("Day shown", "2027-03-09")
  remove(tab, "Training, 10:00–11:00, repeats")
  tab.click("Remove this and later ones")
  expect days_of(tab, "Training") == [302] and days_of(tab, "Early setup") == []
  expect tab.is_visible(
    "Removed 3 meetings of “Training”. “Early setup for Training” is no longer needed, and was removed."
  )
}

fn asked_about_lunch() -> BrowserTab {
  tab = open_diary(with_weekly_quiz())
  tab.click("Next day")
  remove(tab, "Quiz, 09:00–10:00, repeats")
  tab.click("Remove this and later ones")
  tab
}

test "a removal that would rush another booking asks once, and names the date" {
  set_time_limit(120s)
  tab = asked_about_lunch()
  expect tab.texts(css(".rushed li")) == ["Tue Mar 9: “Lunch” at 11:00"]
  tab.click("Don't remove any")
  expect stored_diary(tab) == with_weekly_quiz()
  for label in ["Remove", "Remove this and later ones", "Remove, and keep those setups"] {
    tab.click(label)
  }

  expect [2, 9, 16].map(day => Int(stored_diary(tab).on(march(day)).size)) == [0, 3, 0]
  tab.type("Day shown", "2027-03-09")
  expect setup_in(tab, "Oak", :cabaret) == "Early setup for Lunch, 09:00–09:05"
  expect resets(tab, "Oak + Elm") == ["10"] and days_of(tab, "Quiz") == []
  tab.press_in("Early setup for Lunch, 09:00–09:05", "enter")
  expect tab.is_visible("Edit setup") and not tab.is_visible("Repeat")
}

test "nothing is removed if another tab changes the series during a question" {
  set_time_limit(120s)
  tab = asked_about_lunch()
  var theirs = with_weekly_quiz()
  theirs.move_to(march(17), copy theirs.on(march(16))[0], dawn)
  is_heard = each(true, false)
  tab.store(:local, "diary", json.encode(theirs), is_heard)
  if not is_heard { tab.click("Remove, and keep those setups") }
  expect stored_diary(tab) == theirs and tab.has_text(css(".toast"), "Nothing was changed")
  expect tab.count(css(".rushed")) == 0
}

test "if another tab removes the rushed booking, the question closes and every meeting stays" {
  set_time_limit(120s)
  tab = asked_about_lunch()
  other = open_tab("/")
  other.type("Day shown", "2027-03-09")
  remove(other, "Lunch, 11:00–12:00")
  expect tab.count(css("dialog")) == 0 and tab.has_text(css(".toast"), "Nothing was changed")
  expect days_of(tab, "Quiz") == [302, 309, 316]
}

test "today's room is asked about, and one Undo brings back every meeting" {
  set_time_limit(120s)
  tab = open_diary(diary_with([]))
  propose(tab, "Briefing", "Great Hall", "09:30", "10:30", 100, "Theatre")
  repeat(tab, "Every weekday", "2027-03-05")
  tab.click("Book")
  booked = stored_diary(tab)
  remove(tab, "Briefing, 09:30–10:30, repeats")
  tab.click("Remove this and later ones")
  tab.click("Yes, keep its setup")
  expect setup_in(tab, "Great Hall", :theatre) == "Setup kept from Briefing, 09:30–09:35"
  expect [1, 2, 3, 4, 5].map(day => Int(stored_diary(tab).on(march(day)).size)) == [1, 0, 0, 0, 0]
  tab.click("Undo")
  expect stored_diary(tab) == booked and days_of(tab, "Briefing").size == 5
}
