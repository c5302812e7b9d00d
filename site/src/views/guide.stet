// What the side panel shows while no booking is open.
import icons { Icon }
import locale
import widgets/shortcuts
import ../state/calendar
import ../state/changing
import ../state/commands
import ../state/editing
import ../state/saved

pub view Guide() {
  live meetings = saved.day.count(it => not it.is_setup())
  live resetting = saved.entries.sum(entry => entry.reset_minutes())

  <div class="guide">
    <hgroup>
      <h2>{locale.date(calendar.date, :full)}</h2>
      <p>
        if saved.day.is_empty() {
          "Nothing is booked yet."
        } else {
          "{@meetings.with_noun("booking", "bookings")}, with {@resetting} minutes of resetting"
        }
      </p>
    </hgroup>
    <p class="for-fingers">
      <b>"Tap a room's row to book it. "</b>
      "Tap a booking for its details, and then you can drag it."
    </p>
    <p class="for-mice">
      <b>"Drag along a room's row to book it. "</b>
      "Drag a booking or its ends to move it, or click it for its details."
    </p>
    <button
      class="primary"
      disabled={saved.building.halls.is_empty()}
      on.click={editing.open_new()}
    >
      <Icon name={icons.plus}/>"New booking"
    </button>
    <ul data-layout="theatre">
      <li>
        <i class="booked"></i><span><b>"Booked. "</b>"The color is its seating layout."</span>
      </li>
      if saved.day.any(it => it.series is not none) {
        <li>
          <i class="booked"><Icon name={icons.repeat}/></i>
          <span><b>"Repeats. "</b>"Its form has the other dates."</span>
        </li>
      }
      <li>
        <i class="resetting">"25"</i>
        <span>
          <b>"Resetting. "</b>"The minutes to move walls and furniture from how they were left."
        </span>
      </li>
      if saved.day.any(it => it.is_setup()) {
        <li>
          <i class="setup"></i>
          <span><b>"Setup only. "</b>"The room is set out, but nobody meets in it."</span>
        </li>
      }
      <li>
        <i class="shaded"></i>
        <span><b>"Out of use. "</b>"Another room has some of the same floor."</span>
      </li>
    </ul>
    if saved.is_sample and not saved.day.is_empty() {
      <div class="sample">
        <p>
          "This is a sample day to try things on. Remove the design workshop, and see what it does to the dinner's resetting. Your own halls go under Rooms."
        </p>
        <button class="small" on.click={changing.attempt(:clear_day(calendar.date))}>
          "Clear the sample day"
        </button>
      </div>
    }
    <details class="wide-only">
      <summary>"Keyboard shortcuts"</summary><shortcuts.Sheet commands={commands.all}/>
    </details>
  </div>
}
