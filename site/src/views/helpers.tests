// Steps and questions that the page tests share.
import test_tabs { BrowserTab, css }

pub fn in_room(room: Str, selector: Str) -> Text {
  css(".room-row[aria-label='{room}'] {selector}")
}

pub fn blocks(tab: BrowserTab, room: Str) -> List<Text> { tab.texts(in_room(room, ".block b")) }

pub fn resets(tab: BrowserTab, room: Str) -> List<Text> { tab.texts(in_room(room, ".reset")) }

// The times that things in a row are drawn at, as measured on the screen.
pub fn drawn_times(tab: BrowserTab, room: Str, selector: Str) -> List<(Int, Int)> {
  track = tab.bounding_box(in_room(room, ".track"))
  tab.bounding_boxes(in_room(room, selector)).map(box => {
    left = box.x - track.x
    (time_at(left / track.width), time_at((left + box.width) / track.width))
  })
}

// Tests write half past nine as 930.
fn time_at(share: F64) -> Int {
  minute = 420 + (share * 840.0).round().to_int_clamped(-999, 999)
  minute / 60 * 100 + minute % 60
}
