// A booking board for rooms that divide and combine.
import widgets/dialog
import widgets/shortcuts
import widgets/tabs
import widgets/toasts
import widgets/tooltips
import ./state/commands
import ./state/dragging
import ./state/saved
import ./views/rooms { Rooms }
import ./views/setup_list { SetupList }
import ./views/top_bar { TopBar }
import ./views/workspace { Workspace }

view Page() {
  var keys = shortcuts.Listener()

  // A tap's click comes where the finger lifts, which may be off the board.
  <div
    class="app"
    role="presentation"
    on.pointerdown={dragging.forget_tap()}
    on.click={dragging.click()}
    on.keydown={if @keys.press(event, commands.all) is some(id) { commands.run(id) }}
  >
    <TopBar/>
    if saved.is_unreadable {
      <p class="alert warning" role="alert">
        "The saved bookings couldn't be read, so this is the sample day. "
        "Before you change anything, download a backup from the ⋯ menu, which keeps them as they are. "
        "If you have an earlier backup, you can then restore that."
      </p>
    }
    <main class.screen-only={commands.screen != :setup_list}>
      <tabs.Panel id="screens" class="screen">
        match commands.screen {
          :board => <Workspace/>
          :setup_list => <SetupList/>
          :rooms => <Rooms/>
        }
      </tabs.Panel>
    </main>

    // The browser's own Print gives the caretaker's list, whichever screen is showing.
    if commands.screen != :setup_list { <div class="paper-only"><SetupList/></div> }
    <dialog.ConfirmDialog/>
    <toasts.ToastList/>
    <tooltips.Tooltips/>
  </div>
}
