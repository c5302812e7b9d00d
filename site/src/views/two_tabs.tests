// A form that's left open while another tab saves.
import test_tabs { BrowserTab, css, open_tab, role }

with test_tabs

test "a form that was left open doesn't quietly undo another tab's move" {
  set_time_limit(120s)
  (one, two) = (open_tab("/"), open_tab("/"))
  one.click("Interviews, 14:00–16:30")
  two.click("Interviews, 14:00–16:30")
  two.type("From", "15:00")
  two.click("Save")
  one.type("Title", "Panel")
  one.click("Save")
  expect two.is_visible("Interviews, 15:00–17:30")
}

table Subject | screen: Str | opener: Str               | field: Str {
  interviews  | "Board"     | "Interviews, 14:00–16:30" | "Head count"
  library     | "Rooms"     | "Edit Library"            | "Boardroom seats in part 1"
}

fn fill_in(tab: BrowserTab, subject: Subject, number: Int) {
  tab.click(role(:tab, subject.screen))
  tab.click(subject.opener)
  tab.type(subject.field, "{number}")
}

test "a form asks before it saves just if its own subject has changed since it was opened" {
  set_time_limit(120s)
  (mine, theirs) = (each(Subject.all), each(Subject.all))
  (one, two) = (open_tab("/"), open_tab("/"))
  fill_in(one, mine, 6)
  fill_in(two, theirs, if mine == theirs { 7 } else { 6 })
  two.click("Save")
  their_diary = one.stored(:local, "diary")
  one.click("Save")
  if mine == theirs {
    expect one.stored(:local, "diary") == their_diary
    one.click("Keep editing")
    expect one.stored(:local, "diary") == their_diary and one.value(mine.field) == "6"
    one.click("Save")
    one.click("Replace it")
  }

  expect one.stored(:local, "diary") != their_diary and one.count(css("form.compact")) == 0
}
