// The form for a new or changed booking.
import icons { Icon }
import time { Date }
import ../rules/booking { Booking, Slot }
import ../rules/draft { Draft }
import ../state/calendar
import ../state/earlier_last_date
import ../state/editing
import ../state/form { change }
import ../state/removing
import ../state/repeating
import ../state/saved
import ./date_list { DateList, GoingList }
import ./fields { EquipmentField, LayoutField, RoomField, ScopeField, TimeFields }
import ./offers { Alternatives, SeriesOffers }
import ./repeat_fields { RepeatFields }
import ./verdict { EarlierLastDateVerdict, SeriesVerdict, Verdict }

pub view Editor(draft: Draft, booking: Booking) {
  var people = draft.people
  live is_new = form.original is none
  live is_setup = booking.is_setup()

  fn accept(date: Date, slot: Slot) {
    calendar.show(date)
    change(Draft { ..draft, slot })
    Window.focus("send-booking")
  }

  <form class="editor compact" aria-labelledby="editor-heading" on.submit={editing.save()}>
    <header>
      <h2 id="editor-heading">
        if @is_new { "Add a booking" } else if @is_setup { "Edit setup" } else { "Edit booking" }
      </h2>
      <input type="date" aria-label="Date" value={calendar.date} on.change={calendar.show(value)}/>
    </header>
    if @is_setup {
      <p class="setup-title">{saved.title_of(booking)}</p>
    } else {
      <div class="what">
        <label>
          "Title"
          <input
            id="booking-title"
            placeholder="Meeting"
            maxlength="80"
            autocomplete="off"
            value={draft.title}
            on.input={change(Draft { ..draft, title: value })}
          />
        </label>
        <label>
          "Head count"
          <input
            inputmode="numeric"
            required
            value={edit @people}
            on.input={change(Draft { ..draft, people: @people })}
          />
        </label>
      </div>
    }
    <div class="where">
      <RoomField
        room={draft.slot.room}
        on.pick={change(Draft { ..draft, slot: draft.slot.in_room(value) })}
      />
      <TimeFields slot={draft.slot} on.pick={change(Draft { ..draft, slot: value })}/>
    </div>
    <LayoutField
      chosen={draft.layout}
      room={draft.slot.room}
      people={draft.people else 1}
      on.pick={change(Draft { ..draft, layout: value })}
    />
    if not @is_setup {
      <EquipmentField
        chosen={draft.equipment}
        on.pick={change(Draft { ..draft, equipment: value })}
      />
      <RepeatFields draft={draft}/>
    }
    match form.purpose {
      :one_booking => {
        <Verdict booking={booking}/>
        // No other time or room helps if the trouble is on the day that the booking is leaving.
        if editing.refusal?.date == calendar.date {
          <div>
            if draft.people is none {
              <small>"Give the head count to see the nearest alternatives."</small>
            } else {
              <Alternatives wanted={booking} on.pick={accept(value.0, value.1)}/>
            }
          </div>
        }
      }
      :series(_) => {
        <SeriesVerdict/>
        if repeating.needs_offers and draft.people is not none {
          <SeriesOffers wanted={booking} on.pick={accept(calendar.date, value)}/>
        }
        <DateList/>
      }
      :earlier_last_date(last) => {
        <EarlierLastDateVerdict last={last}/>
        if not earlier_last_date.going.is_empty() { <GoingList/> }
      }
    }
    <footer>
      if form.has_scope {
        <ScopeField
          includes_later={draft.includes_later}
          on.pick={change(Draft { ..draft, includes_later: value })}
        />
      }
      if form.original is some((date, kept)) and date == calendar.date {
        <button type="button" class="ghost danger remove" on.click={removing.begin(kept)}>
          <Icon name={icons.trash_2}/>"Remove"
        </button>
      }
      <button type="button" on.click={form.close()}>"Cancel"</button>
      <button
        id="send-booking"
        class="primary"
        class.wide={not earlier_last_date.going.is_empty()}
        disabled={not editing.can_save}
      >
        if @is_new {
          "Book"
        } else if earlier_last_date.going.is_empty() {
          "Save"
        } else {
          "Save and remove {earlier_last_date.going.size.with_noun("meeting", "meetings")}"
        }
      </button>
    </footer>
  </form>
}
