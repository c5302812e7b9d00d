// A booking board for rooms that divide and combine.
import icons { Icon }
import widgets/dialog
import widgets/toasts
import widgets/tooltips
import ./state/dragging
import ./state/editing
import ./views/board { Board }
import ./views/day_picker { DayPicker }
import ./views/editor { Editor }
import ./views/guide { Guide }

view Page() {
  <div class="app" on.keydown.escape={dragging.cancel()}>
    <header class="top-bar">
      <h1><Icon name={icons.map}/>"Folding Walls"</h1>
      <DayPicker/>
    </header>
    <main class="workspace">
      <Board/>
      <aside class="side-panel" tabindex="-1">
        if editing.draft is some(draft) { <Editor key={draft.id} draft={draft}/> } else { <Guide/> }
      </aside>
    </main>
    <dialog.ConfirmDialog/>
    <toasts.ToastList/>
    <tooltips.Tooltips/>
  </div>
}
