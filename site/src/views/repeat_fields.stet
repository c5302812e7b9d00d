// The part of a booking's form that says how it repeats.
import time { Date }
import ../rules/draft { Draft }
import ../rules/pattern { Repeat }
import ../state/editing { change }
import ./dates { repeat_name }

pub view RepeatFields(draft: Draft) {
  <div class="repeat">
    <label>
      "Repeat"
      <select value={draft.repeat} on.change={change(Draft { ..draft, repeat: value })}>
        <option value="">"Doesn't repeat"</option>
        for repeat in Repeat.all {
          <option value={repeat.name}>{repeat_name(repeat)}</option>
        }
      </select>
    </label>
    if draft.repeat is not none {
      <LastDate initial={draft.last_date} on.pick={change(Draft { ..draft, last_date: value })}/>
    }
  </div>
}

view LastDate(initial: Date?, on.pick: Date?) {
  var date = initial

  <label>"Last date" <input type="date" value={edit @date} on.input={on.pick(@date)}/></label>
}
