// A booking board for rooms that divide and combine.
import icons { Icon }
import widgets/dialog
import widgets/toasts
import widgets/tooltips
import ./state/dragging
import ./state/editing
import ./state/removing
import ./state/saved
import ./views/board { Board }
import ./views/day_picker { DayPicker }
import ./views/editor { Editor }
import ./views/guide { Guide }
import ./views/plan { Plan }
import ./views/snag { SnagDialog }

view Page() {
  <div class="app" on.keydown.escape={dragging.cancel()}>
    <header class="top-bar">
      <h1><Icon name={icons.map}/>"Folding Walls"</h1>
      <DayPicker/>
      <div class="tools">
        <button
          class="ghost icon"
          aria-label="Undo"
          data-tip="Undo"
          disabled={not saved.can_undo}
          on.click={
            editing.close_if_unchanged()
            saved.undo_change()
          }
        >
          <Icon name={icons.undo_2}/>
        </button>
        <button
          class="ghost icon"
          aria-label="Redo"
          data-tip="Redo"
          disabled={not saved.can_redo}
          on.click={
            editing.close_if_unchanged()
            saved.redo_change()
          }
        >
          <Icon name={icons.redo_2}/>
        </button>
      </div>
    </header>
    <main class="workspace">
      <div class="boards"><Board/><Plan/></div>
      <aside class="side-panel" tabindex="-1">
        if editing.draft is some(draft) { <Editor key={draft.id} draft={draft}/> } else { <Guide/> }
      </aside>
    </main>
    if removing.snag is some(snag) { <SnagDialog snag={snag}/> }
    <dialog.ConfirmDialog/>
    <toasts.ToastList/>
    <tooltips.Tooltips/>
  </div>
}
