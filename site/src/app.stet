// A booking board for rooms that divide and combine.
import icons { Icon }
import widgets/dialog
import widgets/tabs
import widgets/toasts
import widgets/tooltips
import ./state/dragging
import ./state/editing
import ./state/saved
import ./views/day_picker { DayPicker }
import ./views/diary_menu { DiaryMenu }
import ./views/rooms { Rooms }
import ./views/setup_list { SetupList }
import ./views/workspace { Workspace }

table Screen | label: Str {
  board      | "Board"
  setup_list | "Setup list"
  rooms      | "Rooms"
}

var screen = Screen.board

view Page() {
  <div class="app" on.keydown.escape={dragging.cancel()}>
    <header class="top-bar">
      <h1><Icon name={icons.map}/>"Folding Walls"</h1>
      <tabs.Tabs
        id="screens"
        aria-label="Screens"
        items={Screen.all}
        selected={@screen}
        on.select={@screen = value}
      >
        view label(it) { {it.label} }
      </tabs.Tabs>
      <DayPicker/>
      <div class="tools">
        <button
          class="ghost icon"
          aria-label="Undo"
          data-tip="Undo"
          disabled={not saved.can_undo}
          on.click={
            editing.close_if_unchanged()
            saved.undo_change()
          }
        >
          <Icon name={icons.undo_2}/>
        </button>
        <button
          class="ghost icon"
          aria-label="Redo"
          data-tip="Redo"
          disabled={not saved.can_redo}
          on.click={
            editing.close_if_unchanged()
            saved.redo_change()
          }
        >
          <Icon name={icons.redo_2}/>
        </button>
        <DiaryMenu/>
      </div>
    </header>
    if saved.is_unreadable {
      <p class="alert warning" role="alert">"The saved bookings couldn't be read, so this is the sample day. If you have a backup, restore it from More."</p>
    }
    <main class.screen-only={@screen != :setup_list}>
      <tabs.Panel id="screens" class="screen">
        match @screen {
          :board => <Workspace/>
          :setup_list => <SetupList/>
          :rooms => <Rooms/>
        }
      </tabs.Panel>
    </main>

    // The browser's own Print gives the caretaker's list, whichever screen is showing.
    if @screen != :setup_list { <div class="paper-only"><SetupList/></div> }
    <dialog.ConfirmDialog/>
    <toasts.ToastList/>
    <tooltips.Tooltips/>
  </div>
}
