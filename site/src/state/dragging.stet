// A press on the board, from when the pointer goes down until it's let go.
import page
import ../rules/booking { Booking, Slot, closing, opening }
import ../rules/building { Room }
import ../rules/draft { Draft }
import ../rules/gesture { Grip, dragged, quarter_at }
import ./editing
import ./form
import ./saved

// A press that moves fewer pixels than this is a click.
const click_slack = 5.0

// A finger or a pen can slip this many pixels, and the browser still takes it as a tap.
const tap_slack = 15.0

// `held` is the booking as it was when pressed, and `series` is the one that it's saved in. `slot`
// is none until it has been dragged.
data Press {
  pointer: Int,
  x: F64,
  y: F64,
  minute: Int,
  grip: Grip,
  held: Draft,
  series: Int?,
  slot: Slot? = none,
}

var press: Press? = none

// A tap is acted on at its click, and not sooner, or the click could land on the form that it
// opens.
var tapped: Draft? = none

pub live is_pressed = @press is not none

pub live carried: Booking? = if @press is some(it) and it.slot is some(slot) {
  Draft { ..it.held, slot }.booking(it.series)
} else {
  none
}

pub fn track_id(room: Room) -> HtmlName { "track-{room.hall}-{room.first}-{room.last}" }

fn minute_at(event: PointerEvent) -> Int {
  track = page.rect(".track") else panic("the pointer is on the board")
  minutes = (event.client_x - track.x) / track.width * F64(closing - opening)
  minutes.round().to_int_clamped(0, closing - opening) + opening
}

// Above the board this is its first room, and below it, the last.
fn room_at(event: PointerEvent) -> Room {
  rooms = saved.building.rooms()
  rooms.last_where(room => page.rect("#{track_id(room)}") is some(row) and row.y <= event.client_y)
    else rooms[0]
}

// A press on a booking comes here first, and then bubbles to its row, which leaves it be.
pub fn grab(held: Draft, grip: Grip, event: PointerEvent) {
  if event.button != 0 or @press is not none { return }
  @press = Press {
    pointer: event.id,
    x: event.client_x,
    y: event.client_y,
    minute: minute_at(event),
    grip,
    held,
    series: saved.diary.find(held.id)?.1.series,
  }
}

// Drawing again puts a new booking somewhere else, and keeps what has been typed.
pub fn begin_drawing(room: Room, event: PointerEvent) {
  slot = Slot.hour_from(room, quarter_at(minute_at(event)))
  if form.draft is some(draft) and form.original is none and form.has_changes {
    grab(Draft { ..draft, slot }, :row, event)
  } else {
    grab(editing.new_draft(slot), :row, event)
  }
}

fn starts_drag(pressed: Press, event: PointerEvent) -> Bool {
  (across, down) = (event.client_x - pressed.x, event.client_y - pressed.y)
  if not event.touch and not event.pen { return across.abs() + down.abs() >= click_slack }

  // Dropping the open booking only changes its form, so a finger on the board never saves anything.
  if event.touch and pressed.grip != :row and form.draft?.id != pressed.held.id { return false }
  across.hypot(down) > tap_slack
}

pub fn follow(event: PointerEvent) {
  if edit @press is some(it) and it.pointer == event.id {
    if it.slot is none and not starts_drag(it, event) { return }
    it.slot = dragged(it.held.slot, it.grip, it.minute, minute_at(event), room_at(event))
  }
}

pub fn release(event: PointerEvent) {
  if @press?.pointer != event.id { return }
  ended = @press.take() else return
  if ended.slot is some(slot) {
    editing.drop(Draft { ..ended.held, slot })
  } else {
    @tapped = ended.held
  }
}

// A tap opens what it began on, wherever its click lands. The keyboard's click has no tap.
pub fn click(clicked: Draft? = none) {
  if @tapped.take() is some(it) {
    editing.open(it)
  } else if clicked is some(it) {
    editing.open(it)
  }
}

pub fn forget_tap() { @tapped = none }

pub fn cancel() { @press = none }
