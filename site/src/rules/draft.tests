import ./generated { BookingPlan, Site }
import ./helpers { march }
import ./training { training }

test "a booking that's opened and saved again is unchanged" (
  site: Site,
  plan: BookingPlan,
  leftover: Leftover?,
  series: Int?,
) {
  booking = Booking { ..site.booking(plan), leftover, series }
  expect Draft.from(booking).booking(series) == booking
}

fn training_draft() -> Draft { Draft.from(training().booking) }

fn reaching(adds_dates: Bool, includes_later: Bool) -> Purpose {
  :series(Reach { adds_dates, includes_later })
}

test "a booking outside any series is saved alone, unless it's to repeat" {
  draft = Draft { ..training_draft(), last_date: each(LastDate.untouched, :typed(march(9))) }
  expect draft.purpose(none, false) == :one_booking
  expect Draft { ..draft, repeat: :weekly }.purpose(none, false) == reaching(true, false)
}

test "what a meeting's form is for goes by its last date first, and then by the later ones" {
  (last_date, alone, with_later) = each(
    (LastDate.untouched, Purpose.one_booking, reaching(false, true)),
    (LastDate.typed(march(30)), Purpose.one_booking, reaching(false, true)),
    (LastDate.typed(march(31)), reaching(true, false), reaching(true, true)),
    (LastDate.cleared, reaching(true, false), reaching(true, true)),
    (:typed(march(29)), :earlier_last_date(march(29)), :earlier_last_date(march(29))),
  )
  (is_chosen, has_later) = (each(true, false), each(true, false))
  draft = Draft { ..training_draft(), last_date, includes_later: is_chosen }
  expect draft.purpose(training().pattern, has_later)
    == if is_chosen and has_later { with_later } else { alone }
}
