// Asks what to do when a booking can't simply be removed.
import widgets/dialog
import ../rules/alternatives
import ../rules/booking { clock }
import ../rules/changes { Change }
import ../rules/wording
import ../state/calendar
import ../state/changing
import ../state/removing { Rush }
import ../state/saved
import ./offers { Offers }

pub view RushDialog(rush: Rush) {
  live offers = alternatives.nearest(
    saved.building,
    rush.refusal.bookings,
    rush.next,
    earliest: alternatives.earliest_offer(rush.refusal.date, rush.next.slot.end, calendar.now),
  )

  (date, leaving, next) = (rush.refusal.date, rush.leaving, rush.next)
  keeping = Change.keep_setup(date, leaving, next.id)
  next_title = saved.title_of(next)

  <dialog.Dialog aria-labelledby="rush-heading" on.close={removing.stop_asking()}>
    <div class="stack">
      <h2 id="rush-heading">"“{next_title}” relies on this setup"</h2>
      <p class="why">
        "Without “{saved.title_of(leaving)}”, {wording.explain(saved.building, rush.refusal)}"
      </p>
      if leaving.is_setup() {
        <p>"It can go once “{next_title}” has been moved or removed."</p>
      } else {
        <p>
          "Nobody has to move if the caretaker still sets out {saved.building.name(leaving.slot.room)} "
          "as {wording.in_sentence(leaving.layout)} for {clock(leaving.slot.start)}."
        </p>
        for i, warning in changing.warnings_of(keeping) key i {
          <p class="alert warning caution" role="status">{warning}</p>
        }
        <button class="primary" on.click={removing.finish(keeping)}>
          "Remove it, and keep its setup"
        </button>
      }
      if not @offers.is_empty() {
        <div>
          <p>"Or remove it, and move “{next_title}” to:"</p>
          <Offers
            wanted={next}
            offers={@offers}
            on.pick={removing.finish(:remove(date, leaving, value))}
          />
        </div>
      }
      <button on.click={removing.stop_asking()}>"Don't remove it"</button>
    </div>
  </dialog.Dialog>
}
