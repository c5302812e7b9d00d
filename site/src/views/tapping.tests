// Taps on a phone, where a finger seldom lifts just where it came down.
import test_tabs { BrowserTab, css, open_blank_tab }
import ../rules/helpers { monday }
import ../rules/sample { busy_day }
import ./steps { form_slot, in_room, pixels_to }

with test_tabs

fn open_phone() -> BrowserTab {
  tab = open_blank_tab()
  tab.add_touch_screen()
  tab.resize(390, 844)
  tab.visit("/")
  tab
}

// `down` is how far below the top of the room's row the finger lands.
fn tap(tab: BrowserTab, room: Str, time: Int, down: F64, slip: (F64, F64)) {
  (track, across) = (in_room(room, ".track"), pixels_to(tab, time))
  tab.finger_down(track, across, down)
  tab.finger_move(track, across + slip.0, down + slip.1)
  tab.finger_up()
}

test "a tap that slips only opens a booking, and a finger can then drag it" {
  set_time_limit(120s)
  tab = open_phone()
  for (time, down, slip) in [
    (1015, 23.0, (8.0, 0.0)),
    (1015, 23.0, (-14.0, 0.0)),
    (933, 23.0, (14.0, 0.0)),
    (1057, 23.0, (-7.0, 0.0)),
    (1015, 6.0, (0.0, -14.0)),
  ] {
    tap(tab, "Fern", time, down, slip)
    expect tab.texts(css(".block.trial b")) == ["Client call"] and form_slot(tab) == "09:30–11:00"
    expect tab.count(in_room("Fern", ".block.trial")) == 1
    tab.click("Cancel")
  }

  tab.reload()
  expect tab.count(in_room("Fern", "[aria-label='Client call, 09:30–11:00']")) == 1
  tap(tab, "Fern", 1015, 23.0, (8.0, 0.0))
  tab.finger_down(in_room("Fern", ".track"), pixels_to(tab, 1000), 20.0)
  tab.finger_move(in_room("Fern", ".track"), pixels_to(tab, 1900), 20.0)
  tab.finger_up()
  expect form_slot(tab) == "18:30–20:00"
}

test "a tap that slips on an empty row starts an hour's booking, as any other does" {
  tab = open_phone()
  tap(tab, "Library", 905, 23.0, (14.0, 0.0))
  expect form_slot(tab) == "09:00–10:00"
}

// The browser takes a slip of 15 pixels or more as a swipe.
type Slip = Int where 5 <= it <= 14
type Direction = Int where 0 <= it < 8
type Across = start | middle | end
type Down = top | middle | bottom
type Tap { across: Across, down: Down, slip: Slip, direction: Direction }

fn Tap.make(self, tab: BrowserTab, target: Str) {
  box = tab.bounding_box(target)
  x = [2.0, box.width / 2.0, box.width - 2.0][Int(@across)]
  y = [2.0, box.height / 2.0, box.height - 2.0][Int(@down)]
  angle = F64(@direction) * 0.7854
  tab.finger_down(target, x, y)
  tab.finger_move(target, x + F64(@slip) * angle.cos(), y + F64(@slip) * angle.sin())
  tab.finger_up()
}

// The second tap on each booking is with its own form open, and the first with another's.
test "any tap on any booking opens it as it's saved, and saves nothing" (taps: [(Tap, Tap); 9]) {
  set_time_limit(120s)
  (tab, sample) = (open_phone(), busy_day(monday))
  for i, booking in sample.on(monday) {
    label = "{booking.title}, {booking.slot.times()}"
    block = in_room(sample.building.name(booking.slot.room), ".block:has([aria-label='{label}'])")
    for it in [taps[i].0, taps[i].1] {
      it.make(tab, block)
      expect tab.stored(:local, "diary") is none
      expect tab.value("Title") == booking.title and form_slot(tab) == booking.slot.times()
      expect tab.count(block) == 1
    }
  }
}
