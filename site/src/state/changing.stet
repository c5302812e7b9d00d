// Making a change to the saved diary, and telling the person how it went.
import ../rules/changes { Change }
import ../rules/diary { Refusal }
import ../rules/series { Outdated }
import ../rules/wording
import ./calendar
import ./messages
import ./saved

// What a form or a question says before it makes this change.
pub fn warnings_of(change: Change) -> List<Text> { change.foresee(saved.diary, calendar.now) }

// Gives whether it was made. One that seemed to fit can still be refused, if another tab has just
// taken the room.
pub fn attempt(change: Change, explain: fn(Refusal) = messages.say_refused) -> ignorable Bool {
  (news, shown, now) = (messages.news_of(change), copy saved.entries, calendar.now)
  before = saved.change(it => change.apply(edit it, now)) catch failure {
    match failure {
      Refusal(refusal) => explain(refusal)
      Outdated(_) => messages.say_outdated()
    }

    return false
  }

  // The news is followed by what the change did to other bookings' setups.
  var sentences = List<Text>()
  if news is some(first) {
    sentences.push(first)
    if change.subject() is some(id) {
      sentences += wording.describe_gone_setups(before, saved.diary, id)
    }

    sentences += wording.describe_new_setups(shown, saved.entries)
  }

  messages.say(sentences, change.warnings(before, saved.diary, now))
  true
}
