// Asks how a room stands, when its booking is removed after the resetting was due to begin.
import time { Date }
import widgets/dialog
import ../rules/booking { Booking, clock }
import ../rules/setup { reset_start }
import ../rules/wording
import ../state/removing { answer_set_out, stop_asking }
import ../state/saved

pub view SetOutDialog(leaving: Booking, date: Date) {
  room = saved.building.name(leaving.slot.room)
  from = clock(reset_start(saved.building, saved.diary.on(date), leaving))

  <dialog.Dialog aria-labelledby="set-out-heading" on.close={stop_asking()}>
    <div class="stack">
      <h2 id="set-out-heading">"Has the room been set out?"</h2>
      <p>
        "The caretaker was to set out {room} as {wording.in_sentence(leaving.layout)} from {from}. "
        "If that's been done, the setup stays on the list, and later jobs start from it."
      </p>
      <div class="row">
        if leaving.is_setup() {
          <button class="primary" on.click={stop_asking()}>"Yes, keep this setup"</button>
        } else {
          <button class="primary" on.click={answer_set_out(leaving, true)}>
            "Yes, keep its setup"
          </button>
        }
        <button on.click={answer_set_out(leaving, false)}>"No, just remove it"</button>
        <button on.click={stop_asking()}>"Don't remove it"</button>
      </div>
    </div>
  </dialog.Dialog>
}
