// Asks how a room stands, when its booking is removed after the resetting was due to begin.
import widgets/dialog
import ../rules/booking { Booking, clock }
import ../rules/setup { reset_start }
import ../rules/wording
import ../state/removing
import ../state/saved

pub view SetOutDialog(leaving: Booking) {
  room = saved.building.name(leaving.slot.room)
  from = clock(reset_start(saved.building, saved.day, leaving))

  <dialog.Dialog aria-labelledby="set-out-heading" on.close={removing.stop_asking()}>
    <div class="stack">
      <h2 id="set-out-heading">"Has the room been set out?"</h2>
      <p>
        "The caretaker was to set out {room} as {wording.in_sentence(leaving.layout)} from {from}. "
        "If that's been done, the setup stays on the list, and later jobs start from it."
      </p>
      <div class="row">
        if leaving.is_setup() {
          <button class="primary" on.click={removing.stop_asking()}>"Yes, keep this setup"</button>
        } else {
          <button class="primary" on.click={removing.keep_setup(leaving, none)}>
            "Yes, keep its setup"
          </button>
        }
        <button on.click={removing.remove_with_setup(leaving)}>"No, just remove it"</button>
        <button on.click={removing.stop_asking()}>"Don't remove it"</button>
      </div>
    </div>
  </dialog.Dialog>
}
