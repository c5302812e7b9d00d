// The messages that say how a change went.
import widgets/toasts
import ../rules/changes { Change }
import ../rules/diary { Refusal }
import ../rules/series_removal { SeriesRemoval }
import ../rules/wording
import ./calendar
import ./saved

// The first sentence of the message, from the diary before the change. A change of rooms has none.
pub fn news_of(change: Change) -> Text? {
  match change {
    :book(_, booking) => wording.describe_booking(saved.building, saved.day, booking)
    :book_series(request, listed) => {
      count = listed.count(it => it.outcome is :fits(_)).with_noun("meeting", "meetings")
      "Saved {count} of “{request.booking.title}”."
    }
    :remove(_, leaving, _) => "Removed “{saved.title_of(leaving)}”."
    :keep_setup(_, leaving, _) => "Removed “{leaving.title}”, and kept its setup."
    :remove_meetings(asked) => describe_removal(asked)
    :put_hall(_) | :remove_hall(_) => none
    :clear_day(_) => "Cleared the day. Undo brings it back."
    :clear_before(_) => "Cleared the days before today. Undo brings them back."
    :restore(_) => "Restored the backup. Undo brings back what it replaced."
  }
}

fn describe_removal(asked: SeriesRemoval) -> Text {
  setups = asked.agreed.size + asked.set_out.count((_, is_set_out) => is_set_out)
  kept = if setups == 0 { "" } else { ", and kept {setups.with_noun("setup", "setups")}" }
  count = asked.meetings.size.with_noun("meeting", "meetings")
  var news = match asked.meetings.first() {
    some(it) => "Removed {count} of “{it.booking.title}”{kept}."
    none => "No meetings were removed."
  }

  if asked.cut is :after_date(_, last, _) {
    news += " The series now ends on {calendar.day_name(last)}."
  }

  news
}

pub fn say(news: [Text], warnings: [Text]) {
  if not warnings.is_empty() {
    toasts.show((news + warnings).join(" "), kind: :warning, duration: 12s)
  } else if not news.is_empty() {
    toasts.show(news.join(" "), kind: :success)
  }
}

pub fn say_refused(refusal: Refusal) {
  toasts.show(wording.explain(saved.building, refusal), kind: :warning)
}

pub fn say_outdated() {
  say([], ["Nothing was changed, since those dates are no longer as they were listed. Look again."])
}
