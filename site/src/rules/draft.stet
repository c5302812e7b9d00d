// A booking while its form is being filled in.
import time { Date }
import unicode
import ./booking { Booking, HeadCount, Leftover, Slot }
import ./building { Building }
import ./furniture { Equipment, Layout }
import ./pattern { Repeat }
import ./setup { reset_minutes }

pub data Draft {
  id: Int,
  slot: Slot,
  layout: Layout,
  title: Text = "",
  people: HeadCount? = none,
  equipment: List<Equipment> = [],
  leftover: Leftover? = none,
  series: Int? = none,
  repeat: Repeat? = none,
  last_date: Date? = none,
  is_last_date_cleared: Bool = false,
  includes_later: Bool = false,
}

// A new draft starts in whichever of the room's layouts is the least work.
pub fn Draft.new(building: Building, day: [Booking], id: Int, slot: Slot) -> Draft {
  possible = Layout.all.filter(layout => building.seats(slot.room, layout) > 0)
  drafts = possible.map(layout => Draft { id, slot, layout })
  easiest: read Draft? = drafts.min_by(draft => reset_minutes(building, day, draft.booking()))
  easiest else Draft { id, slot, layout: :boardroom }
}

pub fn Draft.from(booking: Booking) -> Draft {
  Booking { id, title, slot, people, layout, equipment, leftover, series } = booking
  Draft { id, title, slot, people, layout, equipment, leftover, series }
}

pub fn Draft.with_last_date(self, last_date: Date?) -> Draft {
  Draft { ..self, last_date, is_last_date_cleared: last_date is none }
}

// Until there's a head count, it's tried out as a booking for one.
pub fn Draft.booking(self) -> Booking {
  title = unicode.trim(@title)
  Booking {
    id: @id,
    title: if title.is_empty() { "Meeting" } else { title },
    slot: @slot,
    people: @people else 1,
    layout: @layout,
    equipment: @equipment,
    leftover: @leftover,
    series: @series,
  }
}
