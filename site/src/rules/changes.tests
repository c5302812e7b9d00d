import ./booking { Minute }
import ./furniture { Layout }
import ./generated { BookingPlan, Site }
import ./helpers { march, monday, tuesday }

test "a form foresees just the warnings that its message gives, though it only tries today" (
  site: Site,
  plans: [BookingPlan; 16],
  asked: BookingPlan,
  minute: Minute,
  usual: Layout,
) {
  var before = site.diary_after(plans)
  before.set_day(tuesday, before.on(monday).map(it => Booking { ..it, id: it.id + 100 }))
  (now, booking) = (Now { date: monday, minute }, site.booking(asked))
  var hall = copy before.building.halls[0]
  if hall.parts[0].seats_in(usual) > 0 { hall.parts[0].usual = usual }
  var tried: List<Change> = [:book(monday, booking), :put_hall(hall)]
  for it in before.on(monday) {
    // This day is empty. A move to a busy one can go unforeseen, as `foresee` says.
    tried.push(:book(march(3), Booking { ..it, slot: it.slot.moved_to(booking.slot.start) }))
    tried.push(:keep_setup(monday, it, booking.id))
  }

  for change in tried {
    var after = copy before
    change.apply(edit after, now) catch _ { continue }
    expect change.foresee(before, now) == change.warnings(before, after, now)
  }
}
