import icons { Icon }
import locale
import widgets/tabs
import ../state/calendar
import ../state/commands { Action, Screen }
import ../state/editing
import ../state/history
import ./diary_menu { DiaryMenu }

pub view TopBar() {
  <header class="top-bar">
    <h1><Icon name={icons.map}/><span class="wide-only">"Folding Walls"</span></h1>
    <tabs.Tabs
      id="screens"
      aria-label="Screens"
      items={Screen.all}
      selected={commands.screen}
      on.select={commands.show(value)}
    >
      view label(screen) { {screen.label} }
    </tabs.Tabs>
    <DayPicker/>
    <div class="tools">
      <Tool label="Undo" does={:undo} disabled={not history.can_undo}>
        <Icon name={icons.undo_2}/>
      </Tool>
      <Tool label="Redo" does={:redo} disabled={not history.can_redo}>
        <Icon name={icons.redo_2}/>
      </Tool>
      <DiaryMenu/>
    </div>
  </header>
}

view DayPicker() {
  <div class="day-picker">
    <Tool label="Previous day" does={:previous_day}><Icon name={icons.chevron_left}/></Tool>
    <span class="weekday">{locale.date(calendar.date, :short_weekday)}</span>
    <input
      type="date"
      aria-label="Day shown"
      value={calendar.date}
      on.change={editing.show_day(value)}
    />
    <Tool label="Next day" does={:next_day}><Icon name={icons.chevron_right}/></Tool>
    <button
      class="ghost"
      disabled={calendar.date == calendar.today}
      on.click={commands.run(:today)}
    >
      "Today"
    </button>
  </div>
}

view Tool(label: Literal, does: Action, children: view(), ...button) {
  <button class="ghost icon" aria-label={label} data-tip={label} on.click={commands.run(does)} ...>
    children()
  </button>
}
