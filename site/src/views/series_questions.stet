// What's asked before a series' later meetings are removed.
import widgets/dialog
import ../rules/booking { clock }
import ../rules/diary { Meeting }
import ../rules/series_removal { SeriesRemoval }
import ../rules/wording
import ../state/calendar { day_name }
import ../state/changing
import ../state/removing { stop_asking }
import ../state/saved

pub view WhichOnes(meetings: [Meeting]) {
  later = meetings[1..].map(it => day_name(it.date))

  <dialog.Dialog aria-labelledby="which-heading" on.close={stop_asking()}>
    <div class="stack">
      <h2 id="which-heading">"“{meetings[0].booking.title}” repeats"</h2>
      <p>
        "This one is on {day_name(meetings[0].date)}, and has {later.size.with_noun("later one", "later ones")}:"
      </p>
      <ul class="later">
        for i, day in later key i { <li class="badge">{day}</li> }
      </ul>
      <div class="row">
        <button class="danger" autofocus on.click={removing.remove_one(meetings[0].booking)}>
          "Remove this one"
        </button>
        <button class="danger" on.click={removing.remove_this_and_later(meetings)}>
          "Remove this and later ones"
        </button>
        <button on.click={stop_asking()}>"Don't remove any"</button>
      </div>
    </div>
  </dialog.Dialog>
}

pub view KeepSetups(offered: SeriesRemoval) {
  <dialog.Dialog aria-labelledby="rushed-heading" on.close={stop_asking()}>
    <div class="stack">
      <h2 id="rushed-heading">"Other bookings rely on these setups"</h2>
      <p>"Without these meetings, there would be too little time to reset for:"</p>
      <ul class="rushed">
        for i, next in offered.agreed key i {
          title = wording.title_in(saved.diary.on(next.date), next.booking)
          <li><b>"{day_name(next.date)}: "</b>"“{title}” at {clock(next.booking.slot.start)}"</li>
        }
      </ul>
      <p>"Nobody has to move if the caretaker still sets out the room early on those days."</p>
      for i, warning in changing.warnings_of(:remove_meetings(offered)) key i {
        <p class="alert warning caution" role="status">{warning}</p>
      }
      <div class="row">
        <button class="primary" on.click={removing.remove_meetings(offered)}>
          "Remove, and keep those setups"
        </button>
        <button on.click={stop_asking()}>"Don't remove any"</button>
      </div>
    </div>
  </dialog.Dialog>
}
