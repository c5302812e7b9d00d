// The caretaker's list for the day, on screen and on paper.
import fields
import icons { Icon }
import locale
import extra/data_table
import ../rules/booking { clock }
import ../rules/floor
import ../rules/schedule { Entry }
import ../rules/wording
import ../state/calendar
import ../state/saved

data SetupRow {
  id: Text,
  start: Text,
  ready: Text = "",
  room: Text,
  purpose: Text,
  detail: Text = "",
  tasks: List<Text>,
  warning: Text = "",
}

pub SetupRow is fields.Fields

const columns = [
  data_table.column("start", "Start", sortable: false, width: 56),
  data_table.column("ready", "Ready by", sortable: false, width: 84),
  data_table.column("room", "Room", sortable: false, width: 116, cell_class: "wrap"),
  data_table.column("jobs", "Jobs", cell_class: "wrap", has_data: false),
  data_table.column("purpose", "For", sortable: false, width: 184, cell_class: "wrap"),
]

fn row_for(entry: Entry) -> SetupRow {
  (held, room) = (entry.booking, entry.booking.slot.room)
  others = schedule.rooms_reset_with(saved.entries, entry).map(it => saved.building.name(it))
  who = if held.is_setup() { ", setup only" } else { " for {held.people}" }
  SetupRow {
    id: "booking-{held.id}",
    start: clock(entry.reset_start),
    ready: clock(held.slot.start),
    room: saved.building.name(room),
    purpose: saved.title_of(held),
    detail: "{held.layout.label}{who}, until {clock(held.slot.end)}",
    tasks: wording.describe_tasks(saved.building, entry),
    warning: if others.is_empty() {
      ""
    } else {
      "Needs a helper: overlaps the reset of {others.join(" and ")}."
    },
  }
}

fn closing_rows() -> List<SetupRow> {
  saved.building.halls.filter_map(hall => {
    jobs = floor.closing_jobs(hall, saved.entries)
    if jobs.is_empty() { return none }
    some(SetupRow {
      id: "hall-{hall.id}",
      start: clock(floor.closing_start(hall, saved.entries)),
      ready: "Morning",
      room: hall.name,
      purpose: "Putting back",
      tasks: jobs.map(job => wording.describe_job(saved.building, hall.id, job)),
    })
  })
}

pub view SetupList() {
  live lines =
    (saved.entries.map(entry => row_for(entry)) + closing_rows()).sorted_by(line => line.start[..])
  live table = data_table.table(@lines, line => line.id, columns, is_paged: false)

  <article class="sheet setup-list">
    <header>
      <hgroup><h2>"Caretaker's setup list"</h2><p>{locale.date(calendar.date, :full)}</p></hgroup>
      <button class="primary screen-only" on.click={Window.print()}>
        <Icon name={icons.printer}/>"Print"
      </button>
    </header>
    <data_table.Table
      table={@table}
      label="Setups"
      empty="Nothing is booked on this day, so there's nothing to set up."
    >
      // The table's own body draws only the rows that are in view, and paper needs them all.
      view body() {
        for index, row in @table.page key row.id {
          <data_table.TableRow table={@table} index={index} row={row}>
            view cell(line, field) {
              match field {
                "start" => <b>{line.start}</b>
                "room" => <b>{line.room}</b>
                "jobs" => <Tasks line={line}/>
                "purpose" => <div>{line.purpose}<small>{line.detail}</small></div>
                else => "{@table.cell_text(line, field)}"
              }
            }
          </data_table.TableRow>
        }
      }
    </data_table.Table>
  </article>
}

view Tasks(line: SetupRow) {
  <div>
    if line.tasks.is_empty() { <span class="muted">"Nothing to move"</span> }
    <ul>
      for i, words in line.tasks key i { <li>{words}</li> }
    </ul>
    if not line.warning.is_empty() { <small class="helper">{line.warning}</small> }
  </div>
}
