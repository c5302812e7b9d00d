import icons { Icon }
import locale
import ../state/calendar
import ../state/editing

pub view DayPicker() {
  fn step(days: Int) { editing.show_day(calendar.date.plus_days(days) else return) }

  <div class="day-picker">
    <button
      class="ghost icon"
      aria-label="Previous day"
      data-tip="Previous day"
      on.click={step(-1)}
    >
      <Icon name={icons.chevron_left}/>
    </button>
    <span class="weekday">{locale.date(calendar.date, :short_weekday)}</span>
    <input
      type="date"
      aria-label="Day shown"
      value={calendar.date}
      on.change={editing.show_day(value)}
    />
    <button class="ghost icon" aria-label="Next day" data-tip="Next day" on.click={step(1)}>
      <Icon name={icons.chevron_right}/>
    </button>
    <button
      class="ghost"
      disabled={calendar.date == calendar.today}
      on.click={editing.show_day(calendar.today)}
    >
      "Today"
    </button>
  </div>
}
