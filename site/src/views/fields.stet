// The parts of a booking's form.
import icons { Icon }
import ../rules/booking { Slot, clock, closing, opening, step }
import ../rules/building { Room }
import ../rules/furniture { Equipment, Layout }
import ../state/saved
import ./furniture_picture { LayoutPicture }

pub view RoomField(room: Room, on.pick: Room) {
  live rooms = saved.building.rooms()
  live chosen: Int = @rooms.find(room) else -1

  <label>
    "Room"
    <select value={@chosen} on.change={on.pick(@rooms[value])}>
      for index, option in @rooms key index {
        <option value={index}>{saved.building.name(option)}</option>
      }
    </select>
  </label>
}

// A new start moves the whole booking, and only later ends are listed, so the times always make
// sense.
pub view TimeFields(slot: Slot, on.pick: Slot) {
  <label>
    "From"
    <select
      value={slot.start}
      on.change={on.pick(Slot { ..slot, start: value, end: min(value + slot.length(), closing) })}
    >
      for minute in opening..closing by step { <option value={minute}>{clock(minute)}</option> }
    </select>
  </label>
  <label>
    "Until"
    <select key={slot.start} value={slot.end} on.change={on.pick(Slot { ..slot, end: value })}>
      for minute in slot.start + step..=closing by step {
        <option value={minute}>{clock(minute)}</option>
      }
    </select>
  </label>
}

pub view LayoutField(chosen: Layout, room: Room, people: Int, on.pick: Layout) {
  <fieldset class="layouts">
    <legend>"Layout, and its seats in this room"</legend>
    for layout in Layout.all {
      seats = saved.building.seats(room, layout)
      <label class="choice" data-layout={layout} class.too-few={seats < people}>
        <input
          type="radio"
          name="layout"
          aria-label={layout.label}
          aria-describedby="seats-{layout.name}"
          checked={layout == chosen}
          on.change={on.pick(layout)}
        />
        <LayoutPicture layout={layout}/>
        <span>{layout.label}</span>
        <b id="seats-{layout.name}">"{seats}"</b>
      </label>
    }
  </fieldset>
}

pub view EquipmentField(chosen: [Equipment], on.pick: List<Equipment>) {
  fn set(item: Equipment, is_wanted: Bool) {
    on.pick(Equipment.all.filter(it => if it == item { is_wanted } else { chosen.has(it) }))
  }

  <fieldset class="equipment">
    <legend>"Equipment"</legend>
    for item in Equipment.all {
      <label class="choice">
        <input type="checkbox" checked={chosen.has(item)} on.change={set(item, checked)}/>
        <Icon name={if chosen.has(item) { icons.check } else { icons.plus }}/>
        {item.label}
      </label>
    }
  </fieldset>
}

pub view ScopeField(includes_later: Bool, on.pick: Bool) {
  <fieldset class="scope">
    <legend>"Save changes to"</legend>
    for (label, is_later) in [("This one", false), ("This and later ones", true)] key label {
      <label class="choice">
        <input
          type="radio"
          name="scope"
          checked={is_later == includes_later}
          on.change={on.pick(is_later)}
        />
        <Icon name={if is_later == includes_later { icons.circle_dot } else { icons.circle }}/>
        {label}
      </label>
    }
  </fieldset>
}
