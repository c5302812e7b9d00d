import json
import test_tabs { BrowserTab, css, open_blank_tab, open_tab }
import ../rules/helpers { march, meeting, monday, tuesday }
import ../rules/sample
import ../rules/training { with_training }
import ./series_steps { open_training, series_dates }
import ./steps { blocks, book, check_told, open_saved }

with test_tabs

fn choose(tab: BrowserTab, item: Str) {
  tab.click("More")
  tab.click(item)
}

fn upload(tab: BrowserTab, text: Str) {
  tab.add_file("backup.json", "application/json", text.bytes)
  tab.click("More")
  tab.type(css("input[type=file]"), "backup.json")
}

test "a backup brings back a day that was cleared, and neither asks or warns about its setups" {
  tab = open_tab("/")
  choose(tab, "Download a backup")
  choose(tab, "Clear this day")
  expect tab.count(css(".block")) == 0 and tab.is_visible("Cleared the day. Undo brings it back.")
  upload(tab, tab.downloads()[0].text())
  expect tab.count(css(".block")) == 9 and blocks(tab, "Great Hall")[0] == "All-hands"
  expect tab.is_visible("Restored the backup. Undo brings back what it replaced.")
  check_told(tab, "", [])
}

test "a series is still one series after a backup and a reload" {
  set_time_limit(120s)
  old_tab = open_training(with_training(), 2)
  choose(old_tab, "Download a backup")
  tab = open_tab("/", browser: "another")
  upload(tab, old_tab.downloads()[0].text())
  tab.reload()
  tab.click("Next day")
  tab.click("Training, 10:00–11:00, repeats")
  expect series_dates(tab).size == 5 and tab.is_visible("Every week on Tuesday")
}

test "a file that would double-book a hall is refused" {
  tab = open_tab("/")
  choose(tab, "Download a backup")
  tab.click("Clear the sample day")
  good = tab.downloads()[0].text()
  upload(tab, good.replace(`"end":630`, `"end":700`))
  expect tab.is_visible("That file isn't a sound backup, so nothing was changed.")
  expect tab.count(css(".block")) == 0
  expect Diary.from_saved(good.replace(`"id":9`, `"id":8`)) is none
}

test "clearing past days leaves today" {
  tab = open_tab("/")
  tab.click("Interviews, 14:00–16:30")
  tab.type("Date", "2027-02-28")
  tab.click("Save")
  expect blocks(tab, "Library") == ["Interviews"]
  choose(tab, "Clear past days")
  expect blocks(tab, "Library") == []
  tab.click("Today")
  expect tab.count(css(".block")) == 8
}

test "on another day, clearing the past or that day still leaves today" {
  tab = open_tab("/")
  for (booking, date) in [
    ("Interviews, 14:00–16:30", "2027-02-28"),
    ("Client call, 09:30–11:00", "2027-03-09"),
  ] {
    tab.type("Day shown", "2027-03-01")
    tab.click(booking)
    tab.type("Date", date)
    tab.click("Save")
  }

  choose(tab, "Clear past days")
  expect blocks(tab, "Fern") == ["Client call"]
  tab.click("More")
  expect tab.is_disabled("Clear past days")
  tab.click("Clear this day")
  expect tab.count(css(".block")) == 0
  tab.click("Today")
  expect tab.count(css(".block")) == 7
}

fn my_diary() -> Text {
  json.encode(sample.busy_day(tuesday)).replace("Interviews", "Auditions")
}

test "the page says so if what was saved can't be read" {
  tab = open_saved("nonsense")
  expect tab.has_text(css(".alert"), "couldn't be read")
}

test "the backup of a diary that can't be read isn't the sample day" {
  tab = open_saved(my_diary().replace(`"end":630`, `"end":700`))
  choose(tab, "Download a backup")
  expect tab.downloads()[0].text().contains("Auditions")
}

test "a backup has just what's saved, whatever state that's in" {
  set_time_limit(120s)
  sound = my_diary()
  texts: List<Text> = [sound, sound.first_bytes(900), sound.replace("cabaret", "banquet"), "[]"]
  text = each(texts)
  tab = open_saved(text)
  choose(tab, "Download a backup")
  expect tab.downloads()[0].text() == text
}

test "a backup has a change that the browser had no room for" {
  tab = open_saved(my_diary())
  tab.set_storage_full(true)
  book(tab, "Chess", "Library", "10:00", "11:00", 2, "Boardroom")
  choose(tab, "Download a backup")
  expect ["Auditions", "Chess"].all(title => tab.downloads()[0].text().contains(title))
}

test "a saved diary that gives two bookings one id isn't taken for a sound one" {
  tab = open_saved(my_diary().replace(`"id":9`, `"id":8`))
  expect tab.has_text(css(".alert"), "couldn't be read")
}

test "wherever an id is repeated, it's refused both in the storage and in a backup" {
  set_time_limit(120s)
  var two_days = sample.busy_day(tuesday)
  two_days.book(monday, meeting(10, sample.library, 900, 1000, :boardroom))

  // These repeat a hall's id, a booking's on its own day, and a booking's on another day.
  text = each(
    json.encode(Diary(sample.offices())).replace(`"id":3`, `"id":2`),
    json.encode(two_days).replace(`"id":9`, `"id":8`),
    json.encode(two_days).replace(`"id":10`, `"id":8`),
  )
  tab = open_saved(text)
  expect tab.has_text(css(".alert"), "couldn't be read")
  upload(tab, text)
  expect tab.is_visible("That file isn't a sound backup, so nothing was changed.")
}

// As the first version of the page wrote it, when an early setup was an ordinary booking.
const first_version = `{"building":{"halls":[{"id":1,"name":"Great Hall","parts":[`
  + `{"name":"Oak","seats":[["theatre",50],["classroom",24],["cabaret",30],["boardroom",16],`
  + `["u_shape",14]],"equipment":["screen","microphones","video"],"usual":"theatre"},`
  + `{"name":"Elm","seats":[["theatre",40],["classroom",18],["cabaret",24],["boardroom",14],`
  + `["u_shape",12]],"equipment":["screen","whiteboard"],"usual":"classroom"}]}]},`
  + `"days":{"2027-03-01":[`
  + `{"id":2,"title":"Bingo","slot":{"room":{"hall":1,"first":1,"last":1},`
  + `"start":540,"end":650},"people":6,"layout":"cabaret","equipment":[]},`
  + `{"id":3,"title":"Lunch","slot":{"room":{"hall":1,"first":0,"last":1},`
  + `"start":660,"end":720},"people":50,"layout":"cabaret","equipment":[]},`
  + `{"id":1,"title":"Early setup for Lunch","slot":{"room":{"hall":1,"first":0,"last":0},`
  + `"start":540,"end":545},"people":1,"layout":"cabaret","equipment":[]}]}}`

test "the first version's diaries and backups open with all their bookings" {
  is_backup = each(true, false)
  tab = if is_backup { open_tab("/") } else { open_saved(first_version) }
  if is_backup { upload(tab, first_version) }
  expect tab.texts(css(".block"))
    == ["Lunch 50 · Cabaret", "Early setup for Lunch 1 · Cabaret", "Bingo 6 · Cabaret"]
}

test "a diary from the first version takes no more room when it's saved again" {
  expect Diary.from_saved(first_version) is some(opened)
    and json.encode(opened).size <= first_version.size
}

test "a diary from before a series could end sooner opens, and is saved again as it was" {
  patterns = `"patterns":[[7,{"repeat":"weekly","first":"2027-03-01","last":"2027-03-29"}]]`
  third_version = first_version.replace(`[]}]}}`, `[],"series":7}]},` + patterns + "}")
  expect Diary.from_saved(third_version) is some(opened)
    and opened.meetings(7).size == 1
    and opened.pattern(7)?.last == march(29)
    and json.encode(opened) == third_version
}

test "a diary from before meetings could repeat opens, and is saved again as it was" {
  second_version = first_version.replace(`[]}]}}`, `[],"leftover":{"early_setup":3}}]}}`)
  expect Diary.from_saved(second_version) is some(opened)
    and opened.on(monday)[2].is_setup()
    and json.encode(opened) == second_version
}
