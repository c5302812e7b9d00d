// The form for a new or changed booking.
import ../rules/draft { Draft }
import ../state/calendar
import ../state/editing { change }
import ./fields { EquipmentField, LayoutField, RoomField, TimeFields }
import ./verdict { Verdict }

pub view Editor(draft: Draft) {
  live is_new = editing.original is none

  <form class="editor compact" aria-labelledby="editor-heading" on.submit={editing.save()}>
    <header>
      <h2 id="editor-heading">
        if @is_new { "Add a booking" } else { "Edit booking" }
      </h2>
      <input type="date" aria-label="Date" value={calendar.date} on.change={calendar.show(value)}/>
    </header>
    <div class="what">
      <label>
        "Title"
        <input
          id="booking-title"
          placeholder="Meeting"
          maxlength="80"
          autocomplete="off"
          value={draft.title}
          on.input={change(Draft { ..draft, title: value })}
        />
      </label>
      <label>
        "Head count"
        <input
          inputmode="numeric"
          required
          value={draft.people}
          on.input={change(Draft { ..draft, people: value })}
        />
      </label>
    </div>
    <div class="where">
      <RoomField
        room={draft.slot.room}
        on.pick={change(Draft { ..draft, slot: draft.slot.in_room(value) })}
      />
      <TimeFields slot={draft.slot} on.pick={change(Draft { ..draft, slot: value })}/>
    </div>
    <LayoutField
      chosen={draft.layout}
      room={draft.slot.room}
      people={draft.people else 1}
      on.pick={change(Draft { ..draft, layout: value })}
    />
    <EquipmentField chosen={draft.equipment} on.pick={change(Draft { ..draft, equipment: value })}/>
    <Verdict booking={draft.booking()}/>
    <footer>
      <button type="button" on.click={editing.close()}>"Cancel"</button>
      <button class="primary" disabled={editing.refusal is not none}>
        if @is_new { "Book" } else { "Save" }
      </button>
    </footer>
  </form>
}
