// The main screen: the board and the floor plan, with the open booking beside them.
import ../state/editing
import ../state/removing
import ./board { Board }
import ./editor { Editor }
import ./guide { Guide }
import ./plan { Plan }
import ./set_out { SetOutDialog }
import ./snag { SnagDialog }

pub view Workspace() {
  <div class="workspace">
    <div class="boards"><Board/><Plan/></div>
    <aside class="side-panel" tabindex="-1">
      if editing.draft is some(draft) { <Editor key={draft.id} draft={draft}/> } else { <Guide/> }
    </aside>
    if removing.in_doubt is some(leaving) { <SetOutDialog leaving={leaving}/> }
    if removing.snag is some(snag) { <SnagDialog snag={snag}/> }
  </div>
}
