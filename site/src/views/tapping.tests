// Taps on a phone, where a finger seldom lifts just where it came down.
import random
import test_tabs { BrowserTab, css, open_blank_tab, wait }
import ../rules/helpers { diary_with, meeting, monday }
import ../rules/sample { busy_day, library }
import ./steps { form_slot, in_room, open_diary, pixels_to, propose }

with test_tabs

fn open_phone() -> BrowserTab {
  tab = open_blank_tab()
  tab.add_touch_screen()
  tab.resize(390, 844)
  tab.visit("/")
  tab
}

// `down` is how far below the top of the room's row the finger lands.
fn tap(tab: BrowserTab, room: Str, time: Int, down: F64, slip: (F64, F64)) {
  (track, across) = (in_room(room, ".track"), pixels_to(tab, time))
  tab.finger_down(track, across, down)
  tab.finger_move(track, across + slip.0, down + slip.1)
  tab.finger_up()
}

test "a tap that slips only opens a booking, and a finger can then drag it" {
  set_time_limit(120s)
  tab = open_phone()
  for (time, down, slip) in [
    (1015, 23.0, (8.0, 0.0)),
    (1015, 23.0, (-14.0, 0.0)),
    (933, 23.0, (14.0, 0.0)),
    (1057, 23.0, (-7.0, 0.0)),
    (1015, 6.0, (0.0, -14.0)),
  ] {
    tap(tab, "Fern", time, down, slip)
    expect tab.texts(css(".block.trial b")) == ["Client call"] and form_slot(tab) == "09:30–11:00"
    expect tab.count(in_room("Fern", ".block.trial")) == 1
    tab.click("Cancel")
    tab.hover("Day shown")  // This scrolls back to the top.
  }

  tab.reload()
  expect tab.count(in_room("Fern", "[aria-label='Client call, 09:30–11:00']")) == 1
  tap(tab, "Fern", 1015, 23.0, (8.0, 0.0))

  // The test's finger can't go past the edge of a phone's screen.
  tab.resize(1000, 844)
  tab.finger_down(in_room("Fern", ".track"), pixels_to(tab, 1000), 20.0)
  tab.finger_move(in_room("Fern", ".track"), pixels_to(tab, 1900), 20.0)
  tab.finger_up()
  expect form_slot(tab) == "18:30–20:00"
}

test "a tap that slips on an empty row starts an hour's booking, as any other does" {
  tab = open_phone()
  tap(tab, "Library", 905, 23.0, (14.0, 0.0))
  expect form_slot(tab) == "09:00–10:00"
}

test "a tap that slips off the board opens its booking" {
  tab = open_phone()
  tap(tab, "Library", 1500, 40.0, (0.0, 14.0))
  expect tab.value("Title") == "Interviews"
}

test "a tap that slips onto the next booking opens the one that it began on" {
  set_time_limit(120s)
  tab = open_diary(diary_with([
    meeting(1, library, 900, 1000, :boardroom),
    meeting(2, library, 1000, 1100, :boardroom),
  ]))
  propose(tab, "Chess", "Fern", "10:00", "11:00", 2, "Boardroom")
  tap(tab, "Library", 957, 23.0, (14.0, 0.0))
  tab.click("Discard")
  expect tab.value("Title") == "Meeting 1"
}

test "a tap just inside an empty row starts a booking there, though another is near" {
  tab = open_phone()
  tap(tab, "Ivy", 1015, 2.0, (0.0, 0.0))
  expect form_slot(tab) == "10:15–11:15"
}

// At its middle, an edge or a corner. The browser takes a slip of over 15 pixels as a swipe.
fn tap_anywhere(tab: BrowserTab, target: Str, edit dice: random.Rng) {
  box = tab.bounding_box(target)
  x = [2.0, box.width / 2.0, box.width - 2.0][dice.below(3)]
  y = [2.0, box.height / 2.0, box.height - 2.0][dice.below(3)]
  (slip, angle) = (F64(5 + dice.below(10)), F64(dice.below(8)) * 0.7854)

  // The board may scroll this one to where the last was, and a quick second press there is ignored.
  wait(1s)
  tab.finger_down(target, x, y)
  tab.finger_move(target, x + slip * angle.cos(), y + slip * angle.sin())
  tab.finger_up()
}

test "any tap on any booking opens it as it's saved, and saves nothing" {
  set_time_limit(120s)
  (tab, sample) = (open_phone(), busy_day(monday))
  var dice = random.new(each(0..4))
  for booking in sample.on(monday) {
    label = "{booking.title}, {booking.slot.times()}"
    block = in_room(sample.building.name(booking.slot.room), ".block:has([aria-label='{label}'])")

    // The first is with another booking's form open, and the second with its own.
    for _ in 0..2 {
      tap_anywhere(tab, block, edit dice)
      expect tab.stored(:local, "diary") is none
      expect tab.value("Title") == booking.title and form_slot(tab) == booking.slot.times()
      expect tab.count(block) == 1
    }
  }
}
