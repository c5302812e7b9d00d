// The dates that the open form would book, and how those that won't fit have been settled.
import ../rules/booking { Booking }
import ../rules/diary { Meeting }
import ../rules/draft { Draft }
import ../rules/pattern { BadLastDate, Pattern }
import ../rules/series { Choice, Line, Request }
import ./calendar
import ./editing
import ./saved

var choices: Map<Int, Choice> = Map()
var new_ids = 0

// The series that the form's booking is in, as it's saved.
pub live saved_series: Int? = if editing.original is some((_, kept)) { kept.series } else { none }

pub live saved_pattern: Pattern? = if @saved_series is some(id) {
  saved.diary.pattern(id)
} else {
  none
}

pub live meetings: List<Meeting> = if @saved_series is some(id) {
  saved.diary.meetings(id)
} else {
  []
}

// Whether the form is for more than one meeting.
pub live is_active = @saved_pattern is none and editing.draft?.repeat is not none

pub live pattern: Pattern? = if editing.draft is some(it)
    and it.repeat is some(repeat)
    and it.last_date is some(last) {
  Pattern { repeat, first: calendar.date, last }
} else {
  none
}

pub live fault: BadLastDate? = match @pattern {
  some(it) => it.fault(calendar.date, calendar.date)
  none => if @is_active { :missing } else { none }
}

live request: Request? = if @fault is none
    and @pattern is some(pattern)
    and editing.proposed is some(booking) {
  Request {
    date: calendar.date,
    booking,
    series: @new_ids,
    pattern,
    new_ids: @new_ids,
    choices: @choices,
  }
} else {
  none
}

// A title has no bearing on what fits, so typing one doesn't have a year of days worked out again.
live untitled: Request? = @request.map(it => it.untitled())

pub live lines: List<Line> = if @untitled is some(it) {
  series.lines(saved.diary, it, calendar.now)
} else {
  []
}

pub live can_save = series.is_settled(@lines)

// Whether the form's room and time are in doubt on some date that isn't skipped.
pub live needs_offers = @lines.any(it => it.wont_fit() or it.wish.choice is some(:pick(_)))

pub live offers: List<Booking> = if @untitled is some(it) {
  series.offers(saved.diary, it, calendar.now)
} else {
  []
}

pub live warnings: List<Text> = if @request is some(it) { warnings_for(it) } else { [] }

// What the board shows of the form, on the form's own date.
pub live own_meeting: Booking? = match @lines.first()?.wish.choice {
  none => editing.proposed
  some(:skip) => none
  some(:pick(slot)) => editing.proposed.map(it => Booking { ..it, slot })
}

fn warnings_for(request: Request) -> List<Text> {
  now = calendar.now
  for_today = series.wishes(saved.diary, request).filter(it => it.touches(now.date))
  saved.warnings_of(it => series.grant(edit it, for_today, now))
}

task drop_picks {
  restart on calendar.date, editing.draft.map(it => Draft { ..it, title: "" })

  @choices.retain((_, choice) => choice == :skip)
}

pub fn start_over() {
  @choices = Map()
  @new_ids = saved.new_id()
}

pub fn choose(id: Int, choice: Choice) { @choices[id] = choice }

pub fn take_back(id: Int) { _ = @choices.swap_remove(id) }

// What's listed now, with its title.
pub fn listing() -> (Request, List<Line>)? {
  asked = try @request
  (asked, series.lines(saved.diary, asked, calendar.now))
}
