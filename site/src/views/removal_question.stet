// Whichever question a removal is waiting on.
import ../state/removing { Question }
import ./rushed { RushDialog }
import ./series_questions { KeepSetups, WhichOnes }
import ./set_out { SetOutDialog }

pub view RemovalQuestion(question: Question) {
  match question {
    :which_ones(meetings) => <WhichOnes meetings={meetings}/>
    :is_set_out(meeting) => <SetOutDialog leaving={meeting.booking} date={meeting.date}/>
    :keep_setup(rush) => <RushDialog rush={rush}/>
    :keep_setups(offered) => <KeepSetups offered={offered}/>
  }
}
