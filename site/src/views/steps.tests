// Steps and questions that the page tests share.
import json
import test_tabs { BrowserTab, css, open_blank_tab, role, wait }
import ../rules/booking { clock }
import ../rules/diary { Diary }
import ../rules/furniture { Layout }
import ../rules/helpers { at }

pub fn in_room(room: Str, selector: Str) -> Text {
  css(".room-row[aria-label=\"{room}\"] {selector}")
}

pub fn blocks(tab: BrowserTab, room: Str) -> List<Text> { tab.texts(in_room(room, ".block b")) }

// A setup is too narrow for words, so this is its tooltip.
pub fn setup_in(tab: BrowserTab, room: Str, layout: Layout) -> Text? {
  tab.attribute(in_room(room, ".setup[data-layout={layout.name}] button"), "data-tip")
}

pub fn resets(tab: BrowserTab, room: Str) -> List<Text> { tab.texts(in_room(room, ".reset")) }

pub fn lines_in(tab: BrowserTab) -> List<Text> { tab.texts(css(".setup-list tbody tr:has(b)")) }

// The times that things in a row are drawn at, as measured on the screen.
pub fn drawn_times(tab: BrowserTab, room: Str, selector: Str) -> List<(Int, Int)> {
  track = tab.bounding_box(in_room(room, ".track"))
  tab.bounding_boxes(in_room(room, selector)).map(box => {
    left = box.x - track.x
    (time_at(left / track.width), time_at((left + box.width) / track.width))
  })
}

// Tests write half past nine as 930.
fn time_at(share: F64) -> Int {
  minute = 420 + (share * 840.0).round().to_int_clamped(-999, 999)
  minute / 60 * 100 + minute % 60
}

pub fn pixels_to(tab: BrowserTab, time: Int) -> F64 {
  width = tab.bounding_box(in_room("Oak", ".track")).width
  F64(time / 100 * 60 + time % 100 - 420) / 840.0 * width
}

// Presses at one room and time, and moves to another without letting go.
pub fn pull(tab: BrowserTab, room: Str, time: Int, to_room: Str, to_time: Int) {
  tab.point_at(in_room(room, ".track"), pixels_to(tab, time), 20.0)
  tab.pointer_down()
  tab.point_at(in_room(to_room, ".track"), pixels_to(tab, to_time), 20.0)
}

pub fn drag(tab: BrowserTab, room: Str, time: Int, to_room: Str, to_time: Int) {
  pull(tab, room, time, to_room, to_time)
  tab.pointer_up()
}

// Fills in the form for a new booking, and doesn't send it.
pub fn propose(
  tab: BrowserTab,
  title: Str,
  room: Str,
  from: Str,
  until: Str,
  people: Int,
  layout: Str,
) {
  tab.click("New booking")
  tab.type("Title", title)
  tab.type("Head count", "{people}")
  tab.type("Room", room)
  tab.type("From", from)
  tab.type("Until", until)
  tab.click(role(:radio, layout))
}

pub fn book(
  tab: BrowserTab,
  title: Str,
  room: Str,
  from: Str,
  until: Str,
  people: Int,
  layout: Str,
) {
  propose(tab, title, room, from, until, people, layout)
  tab.click("Book")
}

// `label` is the booking's title and times. The keyboard can open even a sliver of a booking.
pub fn remove(tab: BrowserTab, label: Str) {
  tab.press_in(label, "enter")
  tab.click("Remove")
}

pub fn reason(tab: BrowserTab) -> Text { tab.texts(css(".verdict p")).join("") }

// The warnings in the open dialog, or if there's none, in the booking's form.
pub fn cautions(tab: BrowserTab) -> List<Text> {
  tab.texts(css(if tab.is_visible(css("dialog")) { "dialog .caution" } else { "form .caution" }))
}

// The one message that's a warning has this news and then these warnings, word for word. If there
// are no warnings, no message is one.
pub fn check_told(tab: BrowserTab, news: Str, warnings: [Text]) {
  message = "{news} {warnings.join(" ")} ×"
  expect tab.texts(css("[data-kind=warning]")).join(" ")
    == if warnings.is_empty() { "" } else { message.trim() }
}

// The form or the question has just these warnings before `button` is pressed, and so has the
// message afterwards.
pub fn check_sending(tab: BrowserTab, button: Str, news: Str, warnings: [Text]) {
  expect cautions(tab) == warnings
  tab.click(button)
  expect tab.count(css("form.compact")) == 0
  check_told(tab, news, warnings)
}

pub fn form_slot(tab: BrowserTab) -> Text {
  (from, until) = (tab.value("From").to_int() else 0, tab.value("Until").to_int() else 0)
  "{clock(from)}–{clock(until)}"
}

// Opens the page with this diary in place of the sample. A test begins at 09:00 on Monday.
pub fn open_diary(diary: Diary, time: Int = 900) -> BrowserTab {
  open_saved(json.encode(diary), time)
}

// The same, for saved text that may not be a diary.
pub fn open_saved(text: Str, time: Int = 900) -> BrowserTab {
  tab = open_blank_tab()
  wait(1m * (at(time) - at(900)))
  tab.store(:local, "diary", text)
  tab.visit("/")
  tab
}
