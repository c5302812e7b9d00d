// Removing a series' later meetings, and each thing that's asked first.
import ../rules/diary { Meeting }
import ../rules/series_removal { SeriesRemoval, this_and_later }
import ../rules/wording
import ./calendar
import ./form
import ./saved

// It's `choosing` between this one, which has this id, and this and later ones.
type Stage = choosing(id: Int) | asking(SeriesRemoval)

pub type Question = which_ones(List<Meeting>) | is_set_out(Meeting) | keep_setups(List<Meeting>)

var stage: Stage? = none

pub live question: Question? = if @stage is some(it) { question_at(it) } else { none }

fn question_at(stage: Stage) -> Question? {
  match stage {
    :choosing(id) => {
      meetings = this_and_later(saved.diary, id)
      if meetings.size > 1 and meetings[0].date == calendar.date {
        :which_ones(meetings)
      } else {
        none
      }
    }
    :asking(asked) => {
      if not asked.is_current(saved.diary) { return none }
      if asked.in_doubt(saved.diary, calendar.now) is some(meeting) { return :is_set_out(meeting) }
      rushed = asked.rushed(saved.diary, calendar.now)
      if rushed == asked.agreed { none } else { :keep_setups(rushed) }
    }
  }
}

// Another tab can settle a question, and then it mustn't come back later by itself.
task forget_settled_question {
  run while @stage is not none and @question is none

  saved.say_outdated()
  stop_asking()
}

pub fn begin(id: Int) { @stage = :choosing(id) }

pub fn remove_all(meetings: [Meeting]) {
  go_on(SeriesRemoval { cut: :from_meeting(meetings[0].booking.id), meetings })
}

pub fn answer_set_out(id: Int, is_set_out: Bool) {
  some(:asking(asked)) = @stage else return
  var answered = copy asked
  answered.set_out[id] = is_set_out
  go_on(answered)
}

pub fn keep_setups(agreed: [Meeting]) {
  some(:asking(asked)) = @stage else return
  go_on(SeriesRemoval { ..asked, agreed })
}

// What the message would warn of, if those setups were kept.
pub fn warnings_for_keeping(agreed: [Meeting]) -> List<Text> {
  some(:asking(asked)) = @stage else return []
  var trial = copy saved.diary
  SeriesRemoval { ..asked, agreed }.carry_out(edit trial, calendar.now) catch _ { return [] }
  wording.warnings(saved.diary, trial, calendar.now)
}

// Asks the next question, or if there's none left, makes the change.
pub fn go_on(answered: SeriesRemoval) {
  @stage = :asking(answered)
  if @question is not none { return }
  stop_asking()
  if saved.end_series(answered) { form.close() }
}

pub fn stop_asking() { @stage = none }
