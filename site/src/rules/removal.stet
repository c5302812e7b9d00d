// What a removed booking leaves behind, and what goes with it.
import ./booking { Booking, Slot, step }
import ./building { Building }
import ./day { find_fault, is_sound, without }
import ./setup { alike_days_have_the_same_jobs, has_begun, has_same_jobs, jobs }

// A few minutes for the caretaker alone, with the same start, room and layout. It's an early setup
// if the booking with the id `needed_by` hasn't the time to change all of that furniture itself.
// Otherwise it's kept because the room has been set out already.
pub fn setup_of(removed: Booking, needed_by: Int?) -> Booking {
  Booking {
    ..removed,
    title: if needed_by is none { "Setup kept from {removed.title}" } else { "Early setup" },
    slot: Slot { ..removed.slot, end: removed.slot.start + step },
    people: 1,
    equipment: [],
    leftover: if needed_by is some(id) { :early_setup(id) } else { :kept_setup },
    series: none,
  }
}

// An early setup whose booking isn't in `left`, and whose resetting hasn't begun in `day`.
pub spec fn is_idle(
  building: Building,
  day: [Booking],
  left: [Booking],
  minute: Int,
  it: Booking,
) -> Bool {
  :early_setup(id) = it.leftover else return false
  not has_begun(building, day, it, minute)
    and every other in left { other.id != id or other.is_setup() }
}

// Whether `fewer` is sound, and has the same jobs as `day` for each of the `fixed` bookings.
spec fn would_do(building: Building, day: [Booking], fewer: [Booking], fixed: [Booking]) -> Bool {
  is_sound(building, fewer)
    and every it in fixed { jobs(building, fewer, it) == jobs(building, day, it) }
}

fn can_become(building: Building, day: [Booking], fewer: [Booking], fixed: [Booking]) -> Bool {
  claim result == would_do(building, day, fewer, fixed)

  find_fault(building, fewer) is none
    and fixed.all(it => jobs(building, fewer, it) == jobs(building, day, it))
}

proof fn dropping_keeps_the_rest(day: [Booking], gone: Booking, stays: fn(Booking) -> Bool) {
  require not stays(gone)
  claim day.filter(it => it != gone).filter(stays) == day.filter(stays)

  if day.size > 0 { dropping_keeps_the_rest(day[1..], gone, stays) }
}

// `left` is what a change has made of `day`. This takes out the idle setups that it can do without.
pub fn without_idle(
  building: Building,
  day: [Booking],
  left: [Booking],
  minute: Int,
  fixed: [Booking] = [],
) -> List<Booking> {
  claim every it in result { left.has(it) }
  claim result.filter(it => not is_idle(building, day, left, minute, it))
    == left.filter(it => not is_idle(building, day, left, minute, it))
  claim result == left or would_do(building, left, result, fixed)
  claim every it in result {
    not is_idle(building, day, left, minute, it)
      or not would_do(building, left, result.filter(other => other != it), fixed)
  }

  idle = left.filter(it => {
    it.leftover is :early_setup(_)
      and not left.any(other => it.is_for(other))
      and not has_begun(building, day, it, minute)
  })

  // Two may be able to go together, though neither could go alone.
  needed = left.filter(it => not idle.has(it))
  if can_become(building, left, needed, fixed) { return needed }

  var kept: List<Booking> = left
  loop {
    invariant kept.filter(it => not is_idle(building, day, left, minute, it))
      == left.filter(it => not is_idle(building, day, left, minute, it))

    spare = idle.first_where(it => {
      kept.has(it) and can_become(building, left, kept.filter(other => other != it), fixed)
    }) else return kept

    proof dropping_keeps_the_rest(kept, spare, it => not is_idle(building, day, left, minute, it))
    kept = kept.filter(other => other != spare)
  }
}

// The day once the booking with this id has been removed or has moved to another, at `minute`.
pub fn after_leaving(building: Building, day: [Booking], id: Int, minute: Int) -> List<Booking> {
  spec others = day.filter(it => it.id != id)

  // Nothing goes with it but idle setups, and the rest stay as they were.
  claim every it in result { others.has(it) }
  claim result.filter(it => not is_idle(building, day, others, minute, it))
    == others.filter(it => not is_idle(building, day, others, minute, it))
  claim result == others or is_sound(building, result)
  claim if day.all(it => it.id != id) { result == day }

  // The caretaker is left no setup that nobody needs.
  claim if day.any(it => it.id == id) {
    every it in result {
      not is_idle(building, day, others, minute, it)
        or not is_sound(building, result.filter(other => other != it))
    }
  }

  if day.all(it => it.id != id) { return day }
  without_idle(building, day, without(day, id), minute)
}

// The day once `removed` has been cut down to its setup. That mustn't change anyone's jobs, so an
// idle setup also stays if its work would fall to anything but an early setup that's made here.
pub fn after_keeping(
  building: Building,
  day: [Booking],
  removed: Booking,
  needed_by: Int?,
  minute: Int,
) -> List<Booking> {
  proved require is_sound(building, day)
  claim is_sound(building, result)
  claim every it in result {
    it == setup_of(removed, needed_by) or (it != removed and day.has(it))
  }

  claim if day.has(removed) and needed_by is none {
    setup = setup_of(removed, none)
    result.has(setup) and has_same_jobs(building, day, removed, result, setup)
  }

  claim every other in day {
    if other != removed and not other.is_setup() {
      result.has(other) and has_same_jobs(building, day, other, result, other)
    }
  }

  left = day.map(it => if it == removed { setup_of(it, needed_by) } else { it })
  prove every i in 0..day.size { has_same_jobs(building, day, day[i], left, left[i]) } by {
    alike_days_have_the_same_jobs(building, day, left, i)
  }

  prove is_sound(building, left)

  fixed = left.filter(it => {
    it.leftover is not :early_setup(_)
      or has_begun(building, day, it, minute)
      or (it.id != removed.id and left.any(other => it.is_for(other)))
  })

  without_idle(building, day, left, minute, fixed)
}
