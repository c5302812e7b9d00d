// Which screen is showing, and the commands that the keyboard and the top bar share.
import widgets/shortcuts { Command }
import ./calendar
import ./dragging
import ./editing
import ./form
import ./hall_editing
import ./undoing

pub table Screen | label: Str {
  board          | "Board"
  setup_list     | "Setup list"
  rooms          | "Rooms"
}

pub type Action = new_booking | previous_day | next_day | today | undo | redo | cancel

pub const all: List<Command<Action>> = [
  Command { id: Action.new_booking, label: "Add a booking", keys: "n" },
  Command { id: Action.previous_day, label: "Day before", keys: "[" },
  Command { id: Action.next_day, label: "Day after", keys: "]" },
  Command { id: Action.today, label: "Go to today", keys: "t" },
  Command { id: Action.undo, label: "Undo a change", keys: "mod+z" },
  Command { id: Action.redo, label: "Redo it", keys: "mod+shift+z" },
  Command { id: Action.cancel, label: "Abandon a drag or a form", keys: "escape" },
]

pub var screen = Screen.board

// Every question is asked over a form, so this covers those too.
live is_busy = form.draft is not none or hall_editing.opened is not none or dragging.is_pressed

task turn_with_the_date {
  run while calendar.working_day != calendar.today and not @is_busy

  // A press that has only just been let go was on the old day.
  dragging.forget_tap()
  calendar.begin_new_day()
}

pub fn show(screen: Screen) { @screen = screen }

pub fn run(action: Action) {
  // Any command could change what's under a drag, so each one ends it.
  was_dragging = dragging.carried is not none
  dragging.cancel()

  match action {
    :new_booking => {
      show(:board)
      editing.open_new()
    }
    :previous_day => turn_days(-1)
    :next_day => turn_days(1)
    :today => editing.show_day(calendar.today)
    :undo => undoing.retrace(:back)
    :redo => undoing.retrace(:forward)
    :cancel => if not was_dragging { editing.abandon() }
  }
}

fn turn_days(days: Int) { editing.show_day(calendar.date.plus_days(days) else return) }
