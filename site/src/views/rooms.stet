// The building's rooms, and the times that resetting is worked out from.
import fields
import icons { Icon }
import extra/data_table
import ../rules/building { Room }
import ../rules/furniture { Equipment, Layout, change_minutes, wall_minutes }
import ../rules/hall_draft { HallDraft }
import ../rules/wording
import ../state/hall_editing
import ../state/saved
import ./hall_form { HallForm }

// `figures` has one for each layout.
data LayoutRow { name: Text, figures: List<Int>, equipment: Text = "" }
pub LayoutRow is fields.Fields

pub view Rooms() {
  <article class="sheet rooms">
    <header>
      <hgroup>
        <h2>"Rooms and their seats"</h2>
        <p>"A combined room has the seats and the equipment of all its parts."</p>
      </hgroup>
      <button class="primary" on.click={hall_editing.open(HallDraft { id: saved.new_id() })}>
        <Icon name={icons.plus}/>"Add a room"
      </button>
    </header>
    if saved.building.halls.is_empty() {
      <p class="empty">"Add a room, and it gets a row on the board."</p>
    }
    for hall in saved.building.halls {
      <header>
        <h3>{hall.name}</h3>
        <button
          class="small"
          aria-label="Edit {hall.name}"
          on.click={hall_editing.open(HallDraft.from(hall))}
        >
          <Icon name={icons.pencil}/>"Edit"
        </button>
      </header>
      <ByLayout
        label="Seats in {hall.name}"
        first="Room"
        lines={hall.rooms().map(room => row_for(room))}
        has_equipment={true}
      />
    }
  </article>
  <ResetTimes/>
  if hall_editing.opened is some(draft) {
    <HallForm initial={draft} on.close={hall_editing.close()}/>
  }
}

fn row_for(room: Room) -> LayoutRow {
  items = Equipment.all.filter(item => saved.building.has_equipment(room, item))
  LayoutRow {
    name: saved.building.name(room),
    figures: Layout.all.map(layout => saved.building.seats(room, layout)),
    equipment: items.map(item => item.label).join(", "),
  }
}

view ResetTimes() {
  live lines = Layout.all.map(from => LayoutRow {
    name: "From {wording.in_sentence(from)}",
    figures: Layout.all.map(to => change_minutes(from, to)),
  })

  <article class="sheet reset-times">
    <hgroup>
      <h2>"Minutes to reset"</h2>
      <p>
        "Each part whose furniture changes takes this long, and each wall that moves takes {wall_minutes} more."
      </p>
    </hgroup>
    <ByLayout label="Minutes to change layout" first="Change" lines={@lines} has_equipment={false}/>
  </article>
}

view ByLayout(label: Str, first: Str, lines: List<LayoutRow>, has_equipment: Bool) {
  live figure_width: data_table.Width? = if has_equipment { 92 } else { none }
  live columns = [data_table.column("name", first, sortable: false, width: 136, cell_class: "wrap")]
    + Layout.all.map(
      it => data_table.column(
        it.name,
        it.label,
        width: @figure_width,
        numeric: true,
        has_data: false,
      )
    )
    + [
      data_table.column(
        "equipment",
        "Equipment",
        sortable: false,
        hidden: not has_equipment,
        cell_class: "wrap",
      ),
    ]
  live table = data_table.table(lines, line => line.name, @columns, is_paged: false)

  <data_table.Table table={@table} label={label}>
    view cell(line, field) {
      if Layout.from_name(field) is some(layout) {
        figure = line.figures[Int(layout)]
        if figure == 0 { "–" } else { "{figure}" }
      } else {
        "{@table.cell_text(line, field)}"
      }
    }
  </data_table.Table>
}
