// The dates that the open form would book, and how those that won't fit have been settled.
import ../rules/booking { Booking }
import ../rules/diary { Meeting }
import ../rules/draft { Draft }
import ../rules/pattern { BadLastDate, Pattern }
import ../rules/series { Choice, Line, Request }
import ./calendar
import ./editing
import ./saved
import ./shortening

var choices: Map<Int, Choice> = Map()
var new_ids = 0

// The series that the form's booking is in, as it's saved.
pub live saved_series: Int? = if editing.original is some((_, kept)) { kept.series } else { none }

pub live saved_pattern: Pattern? = if @saved_series is some(id) {
  saved.diary.pattern(id)
} else {
  none
}

pub live meetings: List<Meeting> = if @saved_series is some(id) {
  saved.diary.meetings(id)
} else {
  []
}

// The meetings on later days than the form's. A change of date affects none of them.
pub live later: List<Meeting> = if editing.original is some((date, _)) and date == calendar.date {
  @meetings.filter(it => it.date > date)
} else {
  []
}

// Whether there's a choice between "this one" and "this and later ones".
pub live has_scope = not @later.is_empty() and not shortening.is_active

pub live includes_later = editing.draft?.includes_later == true and @has_scope

pub live adds_dates = match @saved_pattern {
  some(kept) => @pattern != kept and not shortening.is_active
  none => editing.draft?.repeat is not none
}

// Whether the form is for more than one meeting.
pub live is_active = @adds_dates or @includes_later

pub live pattern: Pattern? = if editing.draft is some(it) {
  it.pattern(calendar.date, @saved_pattern)
} else {
  none
}

pub live fault: BadLastDate? = match @pattern {
  _ if not @adds_dates => none
  some(it) => it.fault(calendar.date, @saved_pattern?.last else calendar.date)
  none => :missing
}

// The dates that an extension passes over.
pub live gaps_passed: Int = match (@pattern, @saved_pattern) {
  (some(typed), some(kept)) => kept.gaps.count(date => kept.last < date <= typed.last)
  else => 0
}

live request: Request? = if @is_active and @fault is none { form_as_request() } else { none }

// A title has no bearing on what fits, so typing one doesn't have a year of days worked out again.
live untitled: Request? = @request.map(it => it.untitled())

pub live lines: List<Line> = if @untitled is some(it) {
  series.lines(saved.diary, it, calendar.now)
} else {
  []
}

pub live can_save = series.is_settled(@lines)

// An offer fills in the form, so there's none for later meetings, which take only what changes
// there.
pub live needs_offers =
  not @includes_later and @lines.any(it => it.wont_fit() or it.wish.choice is some(:pick(_)))

pub live offers: List<Booking> = if @untitled is some(it) {
  series.offers(saved.diary, it, calendar.now)
} else {
  []
}

pub live warnings: List<Text> = if @request is some(it) { warnings_for(it) } else { [] }

// What the board shows of the form, on the form's own date.
pub live own_meeting: Booking? = match @lines.first()?.wish.choice {
  none => editing.proposed
  some(:skip) => none
  some(:pick(slot)) => editing.proposed.map(it => Booking { ..it, slot })
}

fn form_as_request() -> Request? {
  Request {
    date: calendar.date,
    booking: try editing.proposed,
    series: @saved_series else @new_ids,
    pattern: try @pattern,
    new_ids: @new_ids,
    choices: @choices,
    opened_as: if @includes_later { editing.opened_from.map(it => it.1) } else { none },
  }
}

fn warnings_for(request: Request) -> List<Text> {
  now = calendar.now
  for_today = series.wishes(saved.diary, request).filter(it => it.touches(now.date))
  saved.warnings_of(it => series.grant(edit it, for_today, now))
}

task drop_picks {
  restart on calendar.date, editing.draft.map(it => Draft { ..it, title: "" })

  @choices.retain((_, choice) => choice == :skip)
}

pub fn start_over() {
  @choices = Map()
  @new_ids = saved.new_id()
}

pub fn choose(id: Int, choice: Choice) { @choices[id] = choice }

pub fn take_back(id: Int) { _ = @choices.swap_remove(id) }

// What's listed now, with its title.
pub fn listing() -> (Request, List<Line>)? {
  asked = try @request
  (asked, series.lines(saved.diary, asked, calendar.now))
}
