// The main screen: the board and the floor plan, with the open booking beside them.
import ../state/calendar
import ../state/ending_series
import ../state/form
import ../state/removing
import ./board { Board }
import ./editor { Editor }
import ./guide { Guide }
import ./plan { Plan }
import ./rushed { RushDialog }
import ./series_questions { SeriesQuestion }
import ./set_out { SetOutDialog }

pub view Workspace() {
  <div class="workspace">
    <div class="boards"><Board/><Plan/></div>
    <aside class="side-panel" tabindex="-1">
      if form.draft is some(draft) and form.booking is some(booking) {
        <Editor key={draft.id} draft={draft} booking={booking}/>
      } else {
        <Guide/>
      }
    </aside>
    if removing.in_doubt is some(leaving) {
      <SetOutDialog
        leaving={leaving}
        date={calendar.date}
        on.answer={
          if value {
            removing.keep_setup(leaving, none)
          } else {
            removing.remove_with_setup(leaving)
          }
        }
        on.close={removing.stop_asking()}
      />
    }
    if removing.rush is some(rush) { <RushDialog rush={rush}/> }
    if ending_series.question is some(question) { <SeriesQuestion question={question}/> }
  </div>
}
