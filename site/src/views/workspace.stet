// The main screen: the board and the floor plan, with the open booking beside them.
import ../state/form
import ../state/removing
import ./board { Board }
import ./editor { Editor }
import ./guide { Guide }
import ./plan { Plan }
import ./removal_question { RemovalQuestion }

pub view Workspace() {
  <div class="workspace">
    <div class="boards"><Board/><Plan/></div>
    <aside class="side-panel" tabindex="-1">
      if form.draft is some(draft) and form.booking is some(booking) {
        <Editor key={draft.id} draft={draft} booking={booking}/>
      } else {
        <Guide/>
      }
    </aside>
    if removing.question is some(question) { <RemovalQuestion question={question}/> }
  </div>
}
