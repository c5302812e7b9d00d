// Taps on a phone, where a finger seldom lifts just where it came down.
import test_tabs { BrowserTab, css, open_blank_tab }
import ./steps { form_slot, in_room, pixels_to }

with test_tabs

fn open_phone() -> BrowserTab {
  tab = open_blank_tab()
  tab.add_touch_screen()
  tab.resize(390, 844)
  tab.visit("/")
  tab
}

// `down` is how far below the top of the room's row the finger lands.
fn tap(tab: BrowserTab, room: Str, time: Int, down: F64, slip: (F64, F64)) {
  (track, across) = (in_room(room, ".track"), pixels_to(tab, time))
  tab.finger_down(track, across, down)
  tab.finger_move(track, across + slip.0, down + slip.1)
  tab.finger_up()
}

test "a tap that slips only opens a booking, and a finger can then drag it" {
  set_time_limit(120s)
  tab = open_phone()
  for (time, down, slip) in [
    (1015, 23.0, (8.0, 0.0)),
    (1015, 23.0, (-14.0, 0.0)),
    (933, 23.0, (14.0, 0.0)),
    (1057, 23.0, (-7.0, 0.0)),
    (1015, 6.0, (0.0, -14.0)),
  ] {
    tap(tab, "Fern", time, down, slip)
    expect tab.texts(css(".block.trial b")) == ["Client call"] and form_slot(tab) == "09:30–11:00"
    expect tab.count(in_room("Fern", ".block.trial")) == 1
    tab.click("Cancel")
  }

  tab.reload()
  expect tab.count(in_room("Fern", "[aria-label='Client call, 09:30–11:00']")) == 1
  tap(tab, "Fern", 1015, 23.0, (8.0, 0.0))
  tab.finger_down(in_room("Fern", ".track"), pixels_to(tab, 1000), 20.0)
  tab.finger_move(in_room("Fern", ".track"), pixels_to(tab, 1900), 20.0)
  tab.finger_up()
  expect form_slot(tab) == "18:30–20:00"
}
