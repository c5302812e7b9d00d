// Each kind of work that isn't saved, against each way of losing it by accident.
import test_tabs { BrowserTab, css, open_tab, role }

with test_tabs

table Form      | screen: Str | opener: Str               | field: Str {
  new_booking   | "Board"     | "New booking"             | "Title"
  saved_booking | "Board"     | "Interviews, 14:00–16:30" | "Head count"
  new_hall      | "Rooms"     | "Add a room"              | "Name"
  saved_hall    | "Rooms"     | "Edit Library"            | "Boardroom seats in part 1"
}

fn open_form(form: Form, is_changed: Bool) -> BrowserTab {
  tab = open_tab("/")
  tab.click(role(:tab, form.screen))
  tab.click(form.opener)
  if is_changed { tab.type(form.field, "7") }
  tab
}

test "Escape asks just if a form has been changed, and otherwise closes it" {
  set_time_limit(120s)
  is_changed = each(true, false)
  tab = open_form(each(Form.all), is_changed)
  tab.press("escape")
  expect tab.is_visible("Keep editing") == is_changed
  expect tab.is_visible(css("form.compact")) == is_changed
}

test "leaving the page asks just if a form has been changed" {
  set_time_limit(120s)
  is_changed = each(true, false)
  tab = open_form(each(Form.all), is_changed)
  tab.reload()
  expect tab.browser_messages().has("Leave site?") == is_changed
}

test "after Save, leaving the page asks just if the browser couldn't keep the change" {
  is_full = each(true, false)
  tab = open_form(each(Form.saved_booking, Form.saved_hall), true)
  tab.set_storage_full(is_full)
  tab.click("Save")
  tab.reload()
  expect tab.browser_messages().has("Leave site?") == is_full
}
