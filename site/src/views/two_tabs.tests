// A form that's left open while another tab saves.
import test_tabs { open_tab }

with test_tabs

test "a form that was left open doesn't quietly undo another tab's move" {
  (one, two) = (open_tab("/"), open_tab("/"))
  one.click("Interviews, 14:00–16:30")
  two.click("Interviews, 14:00–16:30")
  two.type("From", "15:00")
  two.click("Save")
  one.type("Title", "Panel")
  one.click("Save")
  expect two.is_visible("Interviews, 15:00–17:30")
}
