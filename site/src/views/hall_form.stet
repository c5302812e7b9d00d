// The form for a room, or for a hall and its parts.
import icons { Icon }
import locale
import widgets/dialog
import ../rules/building { Building, Hall, max_parts }
import ../rules/diary { Refusal }
import ../rules/furniture { Layout }
import ../rules/hall_draft { HallDraft, PartDraft }
import ../rules/wording
import ../state/changing
import ../state/saved
import ../state/unsaved
import ./fields { EquipmentField }

pub view HallForm(initial: HallDraft, on.close) {
  var draft = initial
  var problem: Text? = none
  live is_new = saved.building.hall(initial.id) is none
  live has_changes = @draft != initial
  live finished: Hall? = @draft.finish(saved.building) catch _ { none }
  live warnings: List<Text> = if @finished is some(it) {
    changing.warnings_of(:put_hall(it))
  } else {
    []
  }

  task keep_changes {
    run while @has_changes

    await unsaved.hold_page()
  }

  // Escape asks first, as it does in a booking's form.
  action abandon() {
    skip if running

    if not @has_changes or await unsaved.may_discard() { await on.close() }
  }

  fn refuse(wanted: Building, refusal: Refusal) {
    @problem = wording.explain_kept_rooms(wanted, refusal, locale.date(refusal.date))
  }

  action save() {
    skip if running

    if saved.building.hall(initial.id) is some(newer) and HallDraft.from(newer) != initial {
      if not await unsaved.may_replace(initial.name) { return }
    }

    hall = @draft.finish(saved.building) catch mistake {
      @problem = mistake.message
      return
    }

    wanted = saved.building.including(hall)
    if changing.attempt(:put_hall(hall), explain: it => refuse(wanted, it)) { await on.close() }
  }

  fn remove() {
    wanted = saved.building.without(initial.id)
    if changing.attempt(:remove_hall(initial.id), explain: it => refuse(wanted, it)) { on.close() }
  }

  <dialog.AlertDialog class="hall-form" aria-labelledby="hall-heading" on.close={abandon()}>
    <form class="compact" on.submit={save()}>
      <h2 id="hall-heading">
        if @is_new { "A new room" } else { "{initial.name}" }
      </h2>
      <label>"Name" <input maxlength="40" value={edit @draft.name}/></label>
      for i in 0..@draft.parts.size {
        if i > 0 { <p class="fold">"folding wall"</p> }
        <PartFields part={edit @draft.parts[i]} number={i + 1} is_alone={@draft.parts.size == 1}/>
      }
      <div class="row">
        <button
          type="button"
          class="small"
          disabled={@draft.parts.size == max_parts}
          on.click={@draft.parts.push(PartDraft {})}
        >
          <Icon name={icons.plus}/>"Add a folding wall"
        </button>
        if @draft.parts.size > 1 {
          <button type="button" class="small ghost" on.click={@draft.parts.pop()}>
            "Take away the last part"
          </button>
        }
      </div>
      for i, warning in @warnings key i {
        <p class="alert warning caution" role="status">{warning}</p>
      }
      if @problem is some(message) { <p class="alert danger" role="alert">{message}</p> }
      <footer>
        if not @is_new {
          <button type="button" class="ghost danger" on.click={remove()}>"Remove this room"</button>
        }
        <button type="button" class="end" on.click={on.close()}>"Cancel"</button>
        <button class="primary">"Save"</button>
      </footer>
    </form>
  </dialog.AlertDialog>
}

view PartFields(edit part: PartDraft, number: Int, is_alone: Bool) {
  <div class="part" role="group" aria-label="Part {number}">
    <div class="names">
      if not is_alone {
        <label>"Name of part {number}" <input maxlength="40" value={edit @part.name}/></label>
      }
      <label>
        "Usual layout, each morning"
        <select value={edit @part.usual}>
          for layout in Layout.all { <option value={layout.name}>{layout.label}</option> }
        </select>
      </label>
    </div>
    <div class="seats">
      <small>"Seats in each layout"</small>
      for i, layout in Layout.all key i {
        <label>
          {layout.label}
          <input
            inputmode="numeric"
            placeholder="0 seats"
            aria-label="{layout.label} seats in part {number}"
            value={edit @part.seats[i]}
          />
        </label>
      }
    </div>
    <EquipmentField chosen={@part.equipment} on.pick={@part.equipment = value}/>
  </div>
}
