// The part of a booking's form that says how it repeats.
import icons { Icon }
import time { Date }
import ../rules/draft { Draft }
import ../rules/pattern { Repeat }
import ../state/calendar { day_name }
import ../state/editing
import ../state/form { change }
import ./patterns { pattern_name, repeat_name }

pub view RepeatFields(draft: Draft) {
  if form.saved_pattern is some(pattern) {
    <div class="repeat">
      <p class="pattern"><Icon name={icons.repeat}/>{pattern_name(pattern)}</p>
      <LastDateField
        key={pattern.last}
        initial={draft.last(pattern)}
        on.pick={change(draft.with_last_date(value))}
      />
    </div>
    <SeriesDates open_id={draft.id}/>
  } else {
    <NewPattern draft={draft}/>
  }
}

// A long series starts folded, so that the keyboard needn't go through every date.
const max_unfolded_dates = 12

view SeriesDates(open_id: Int) {
  <details open={form.meetings.size <= max_unfolded_dates}>
    <summary>"{form.meetings.size.with_noun("meeting", "meetings")} in this series"</summary>
    <div class="series-dates">
      for meeting in form.meetings key meeting.booking.id {
        is_open = meeting.booking.id == open_id
        <button
          type="button"
          class="small"
          aria-current={if is_open { "date" } else { "false" }}
          disabled={is_open}
          on.click={editing.open(Draft.from(meeting.booking), date: meeting.date)}
        >
          {day_name(meeting.date)}
        </button>
      }
    </div>
  </details>
}

view NewPattern(draft: Draft) {
  <div class="repeat">
    <label>
      "Repeat"
      <select value={draft.repeat} on.change={change(Draft { ..draft, repeat: value })}>
        <option value="">"Doesn't repeat"</option>
        for repeat in Repeat.all {
          <option value={repeat.name}>{repeat_name(repeat)}</option>
        }
      </select>
    </label>
    if draft.repeat is not none {
      <LastDateField initial={draft.last(none)} on.pick={change(draft.with_last_date(value))}/>
    }
  </div>
}

view LastDateField(initial: Date?, on.pick: Date?) {
  var date = initial

  <label>"Last date" <input type="date" value={edit @date} on.input={on.pick(@date)}/></label>
}
