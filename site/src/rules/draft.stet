// A booking while its form is being filled in.
import time { Date }
import unicode
import ./booking { Booking, HeadCount, Leftover, Slot }
import ./building { Building }
import ./furniture { Equipment, Layout }
import ./pattern { Pattern, Repeat }
import ./setup { reset_minutes }

pub const default_title = "Meeting"

// What has been done to the field for a series' last date.
pub type LastDate = untouched | cleared | typed(Date)

pub data Draft {
  id: Int,
  slot: Slot,
  layout: Layout,
  title: Text = "",
  people: HeadCount? = none,
  equipment: List<Equipment> = [],
  leftover: Leftover? = none,
  repeat: Repeat? = none,
  last_date: LastDate = :untouched,
  includes_later: Bool = false,
}

// What saving the form would do.
pub type Purpose = one_booking | series(Reach) | earlier_last_date(Date)

// Which meetings are saved along with the form's own: new ones, its series' later ones, or both.
pub data Reach { adds_dates: Bool, includes_later: Bool } where adds_dates or includes_later

// A new draft starts in whichever of the room's layouts is the least work.
pub fn Draft.new(building: Building, day: [Booking], id: Int, slot: Slot) -> Draft {
  possible = Layout.all.filter(layout => building.seats(slot.room, layout) > 0)
  drafts = possible.map(layout => Draft { id, slot, layout })
  easiest: read Draft? = drafts.min_by(draft => reset_minutes(building, day, draft.booking(none)))
  easiest else Draft { id, slot, layout: :boardroom }
}

pub fn Draft.from(booking: Booking) -> Draft {
  Booking { id, title, slot, people, layout, equipment, leftover, .. } = booking
  Draft { id, title, slot, people, layout, equipment, leftover }
}

pub fn Draft.with_last_date(self, date: Date?) -> Draft {
  Draft { ..self, last_date: if date is some(it) { :typed(it) } else { :cleared } }
}

// The date in that field. `kept` is the series' pattern as it's saved, if there is one.
pub fn Draft.last(self, kept: Pattern?) -> Date? {
  match @last_date {
    :untouched => kept?.last
    :cleared => none
    :typed(date) => date
  }
}

// The pattern that a form on this date gives, once it has a last date.
pub fn Draft.pattern(self, date: Date, kept: Pattern?) -> Pattern? {
  last = try @last(kept)
  if kept is some(it) { return Pattern { ..it, last } }
  Pattern { repeat: try @repeat, first: date, last }
}

// `has_later` is whether there are later meetings that a change could be copied to.
pub fn Draft.purpose(self, kept: Pattern?, has_later: Bool) -> Purpose {
  last = @last(kept)
  if kept is some(it) and last is some(typed) and typed < it.last {
    return :earlier_last_date(typed)
  }

  adds_dates = if kept is some(it) { last != it.last } else { @repeat is not none }
  includes_later = @includes_later and has_later
  if adds_dates or includes_later {
    :series(Reach { adds_dates, includes_later })
  } else {
    :one_booking
  }
}

// Until there's a head count, it's tried out as a booking for one. A draft has no series of its
// own, since another tab or an Undo can change that while its form is open.
pub fn Draft.booking(self, series: Int?) -> Booking {
  title = unicode.trim(@title)
  Booking {
    id: @id,
    title: if title.is_empty() { default_title } else { title },
    slot: @slot,
    people: @people else 1,
    layout: @layout,
    equipment: @equipment,
    leftover: @leftover,
    series,
  }
}
