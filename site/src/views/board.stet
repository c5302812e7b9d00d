// The day's board, which has a row for each room.
import icons { Icon }
import ../rules/booking { clock, closing, opening }
import ../rules/building { Room }
import ../rules/draft { Draft }
import ../rules/furniture { Layout }
import ../rules/schedule { Entry, Shade }
import ../state/calendar
import ../state/dragging
import ../state/playhead
import ../state/preview
import ../state/saved

fn percent(minutes: Int) -> F64 { F64(minutes) * 100.0 / F64(closing - opening) }

pub view Board() {
  <section class="board" aria-label="Rooms and their bookings">
    <div class="rows">
      <div class="room-row axis">
        <div class="room-name"></div>
        <div class="hours">
          for hour in opening..closing by 60 { <span>{clock(hour)}</span> }
        </div>
      </div>
      for hall in saved.building.halls {
        <div class="hall-rows">
          for room in hall.rooms() key (room.first, room.last) {
            <RoomRow room={room} parts={hall.parts.size}/>
          }
        </div>
      }
      <div class="markers">
        if playhead.has_moved {
          <div class="playhead" style.left="{percent(playhead.minute - opening)}%"></div>
        }
        if calendar.minute_now is some(now) and opening <= now <= closing {
          <div class="now" style.left="{percent(now - opening)}%"></div>
        }
      </div>
    </div>
    if saved.building.halls.is_empty() {
      <p class="empty">"There's nothing to book yet. Add a room under Rooms."</p>
    }
  </section>
}

view RoomRow(room: Room, parts: Int) {
  live name = saved.building.name(room)
  live most_seats = Layout.all.map(layout => saved.building.seats(room, layout)).max() else 0

  <div class="room-row" role="group" aria-label={@name}>
    <div class="room-name">
      <b>{@name}</b>
      <span class="footprint">
        for part in 0..parts { <i class.used={room.covers(room.hall, part)}></i> }
      </span>
      <small>"up to {@most_seats}"</small>
    </div>
    // The page hears every click, but the browser steers a finger to the nearest handler.
    <div
      class="track"
      role="presentation"
      id={dragging.track_id(room)}
      on.pointerdown={dragging.begin_drawing(room, event)}
      on.pointermove={dragging.follow(event)}
      on.pointerup={dragging.release(event)}
      on.lostpointercapture={if event.target_is_self { dragging.cancel() }}
      on.pointercancel={dragging.cancel()}
      on.click={dragging.click()}
    >
      for i, shade in schedule.shades(preview.entries, room) key i { <Shaded shade={shade}/> }
      for entry in preview.entries key entry.booking.id {
        if entry.booking.slot.room == room { <Block entry={entry}/> }
      }
      if preview.refused is some(entry) and entry.booking.slot.room == room {
        <Block entry={entry} is_refused={true}/>
      }
    </div>
  </div>
}

// Covers the time from `start` to `end`, leaving out any that's before the board begins.
view Span(start: Int, end: Int, children: view(), ...div) {
  live from = max(start, opening)

  <div
    class="span"
    style.left="{percent(@from - opening)}%"
    style.width="{percent(end - @from)}%"
    ...
  >
    children()
  </div>
}

view Shaded(shade: Shade) {
  live reason = "{shade.rooms.map(room => saved.building.name(room)).join(", ")} in use"

  <Span
    class="shade"
    start={shade.start}
    end={shade.end}
    data-tip="{@reason}, {clock(shade.start)}–{clock(shade.end)}"
  >
    <span>{@reason}</span>
  </Span>
}

view Block(entry: Entry, is_refused: Bool = false) {
  live booking = entry.booking
  live slot = @booking.slot
  live title = saved.title_of(@booking)
  live who = if @booking.is_setup() { "Setup" } else { "{@booking.people}" }
  live repeats = @booking.series is not none
  live label = "{@title}, {@slot.times()}{if @repeats { ", repeats" } else { "" }}"
  live is_trial = is_refused or (preview.refused is none and preview.trial?.id == @booking.id)

  if entry.reset_minutes() > 0 {
    <Span
      class="reset"
      class.trial={@is_trial}
      class.refused={is_refused}
      start={entry.reset_start}
      end={@slot.start}
      data-layout={@booking.layout}
      data-tip="Resetting for {@title} from {clock(entry.reset_start)}"
      on.pointerdown={dragging.grab(Draft.from(@booking), :body, event)}
    >
      <span>"{entry.reset_minutes()}"</span>
    </Span>
  }
  <Span
    class="block"
    class.setup={@booking.is_setup()}
    class.trial={@is_trial}
    class.refused={is_refused}
    start={@slot.start}
    end={@slot.end}
    data-layout={@booking.layout}
  >
    <button
      class="plain"
      on.click={dragging.click(Draft.from(@booking))}
      on.pointerdown={dragging.grab(Draft.from(@booking), :body, event)}
      aria-label={@label}
      data-tip={@label}
    >
      <b>{@title}</b>
      <small>
        if @repeats { <Icon class="repeats" name={icons.repeat}/> }
        "{@who} · {@booking.layout.label}"
      </small>
    </button>
    <span
      class="grip from"
      on.pointerdown={dragging.grab(Draft.from(@booking), :start, event)}
    ></span>
    <span
      class="grip until"
      on.pointerdown={dragging.grab(Draft.from(@booking), :end, event)}
    ></span>
    if @is_trial { <span class="flag">{@slot.times()}</span> }
  </Span>
}
