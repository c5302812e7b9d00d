// Steps and questions that the page tests of series share.
import test_tabs { BrowserTab, css }
import ../rules/booking { Booking }
import ../rules/diary { Diary }
import ../rules/helpers { day_of, march }
import ./steps { open_diary, propose }

pub fn repeat(tab: BrowserTab, how: Str, last: Str) {
  tab.type("Repeat", how)
  tab.type("Last date", last)
}

pub fn propose_training(diary: Diary) -> BrowserTab {
  tab = open_diary(diary)
  tab.click("Next day")
  propose(tab, "Training", "Oak", "10:00", "11:00", 20, "Classroom")
  repeat(tab, "Every week", "2027-03-30")
  tab
}

// Opens the form of the Training on this day of March.
pub fn turn_to_training(tab: BrowserTab, day: Int) {
  tab.type("Day shown", "{march(day)}")
  tab.click("Training, 10:00–11:00, repeats")
}

pub fn open_training(diary: Diary, day: Int) -> BrowserTab {
  tab = open_diary(diary)
  turn_to_training(tab, day)
  tab
}

pub fn series_dates(tab: BrowserTab) -> List<Text> { tab.texts(css(".series-dates button")) }

pub fn verdict(tab: BrowserTab) -> Text { tab.texts(css(".verdict h3")).join("") }

pub fn misfits(tab: BrowserTab) -> List<Text> { tab.texts(css(".misfits li > :is(b, p)")) }

pub fn settled(tab: BrowserTab) -> List<Text> { tab.texts(css(".settled li")) }

pub fn stored_diary(tab: BrowserTab) -> Diary {
  text = tab.stored(:local, "diary") else panic("nothing is saved")
  Diary.from_saved(text) else panic("what's saved can't be read")
}

// What's saved with this title in March and April, with its day. Tests write 2 March as 302.
pub fn stored(tab: BrowserTab, title: Str) -> List<(Int, Booking)> {
  kept = stored_diary(tab)
  march(1).through(day_of(2027, 4, 30)).flat_map(date => {
    kept.on(date).filter(it => it.title == title).map(it => (Int(date.month) * 100 + date.day, it))
  })
}

pub fn days_of(tab: BrowserTab, title: Str) -> List<Int> { stored(tab, title).map(it => it.0) }
