// The dates that the open form would book, and how those that won't fit have been settled.
import ../rules/booking { Booking }
import ../rules/changes { Change, foresee_series }
import ../rules/diary { Refusal }
import ../rules/draft { Draft, Reach, default_title }
import ../rules/pattern { BadLastDate }
import ../rules/series { Choice, ListedDate, Request, Wish }
import ../rules/wording
import ./calendar
import ./form
import ./saved

var choices: Map<Int, Choice> = Map()

// These are drawn as a form opens. The first is for a booking that's made to repeat, and the second
// is what new meetings' ids are counted from.
var new_series_id = 0
var id_base = 0

live reach: Reach? = if form.purpose is :series(it) { it } else { none }

pub live fault: BadLastDate? = match form.pattern {
  _ if @reach?.adds_dates != true => none
  some(it) => it.fault(calendar.date, form.saved_pattern?.last else calendar.date)
  none => :missing
}

// The dates that an extension passes over.
pub live gaps_passed: Int = match (form.pattern, form.saved_pattern) {
  (some(typed), some(kept)) => kept.gaps.count(date => kept.last < date <= typed.last)
  else => 0
}

live request: Request? = if @reach is not none and @fault is none {
  form_as_request()
} else {
  none
}

// A title has no bearing on what fits, so the list goes by the one that the form was opened with.
// Typing another then doesn't have a year of days worked out again.
live as_listed: Request? = @request.map(it => {
  title = form.opened_from?.1.title else default_title
  Request { ..it, booking: Booking { ..it.booking, title } }
})

pub live lines: List<ListedDate> = if @as_listed is some(it) {
  series.lines(saved.diary, it, calendar.now)
} else {
  []
}

pub live can_save = series.is_settled(@lines)

// An offer fills in the form, so there's none for later meetings, which take only what changes
// there.
pub live needs_offers = @reach?.includes_later == false
  and @lines.any(it => it.wont_fit() or it.wish.choice is some(:pick(_)))

pub live offers: List<Booking> = if @as_listed is some(it) {
  series.offers(saved.diary, it, calendar.now)
} else {
  []
}

pub live warnings: List<Text> = if @request is some(it) {
  foresee_series(saved.diary, it, calendar.now)
} else {
  []
}

// What the board shows of the form, on the form's own date.
pub live own_meeting: Booking? = match @lines.first()?.wish.choice {
  none => form.booking
  some(:skip) => none
  some(:pick(slot)) => form.booking.map(it => Booking { ..it, slot })
}

fn form_as_request() -> Request? {
  Request {
    date: calendar.date,
    booking: try form.booking,
    series: form.saved_series else @new_series_id,
    pattern: try form.pattern,
    id_base: @id_base,
    choices: @choices,
    opened_as: if @reach?.includes_later == true { form.opened_from.map(it => it.1) } else { none },
  }
}

// Why a listed date won't fit, with the form's meetings called by the title that's in it now.
pub fn explain(wish: Wish, refusal: Refusal) -> Text {
  wording.explain_with_titles(saved.building, refusal, wish.wanted.id, it => {
    if @as_listed is some(listed)
        and listed.is_from_form(refusal.date, it)
        and form.booking is some(own) {
      own.title
    } else {
      wording.title_in(refusal.bookings, it)
    }
  })
}

task drop_picks {
  restart on calendar.date, form.draft.map(it => Draft { ..it, title: "" })

  @choices.retain((_, choice) => choice == :skip)
}

pub fn start_over() {
  @choices = Map()
  @new_series_id = saved.new_id()
  @id_base = saved.new_id()
}

pub fn choose(id: Int, choice: Choice) { @choices[id] = choice }

pub fn take_back(id: Int) { _ = @choices.swap_remove(id) }

// Saves what's listed now, with the title that's in the form.
pub fn change() -> Change? {
  asked = try @request
  :book_series(asked, series.lines(saved.diary, asked, calendar.now))
}
