// What a removed booking leaves behind, and what goes with it.
import ./booking { Booking, Slot, step }
import ./building { Building }
import ./day { is_sound, without }
import ./setup { has_begun }

// A few minutes for the caretaker alone, with the same start, room and layout. It's an early setup
// if the booking with the id `needed_by` hasn't the time to change all of that furniture itself.
// Otherwise it's kept because the room has been set out already.
pub fn setup_of(removed: Booking, needed_by: Int?) -> Booking {
  Booking {
    ..removed,
    title: if needed_by is none { "Setup kept from {removed.title}" } else { "Early setup" },
    slot: Slot { ..removed.slot, end: removed.slot.start + step },
    people: 1,
    equipment: [],
    kind: if needed_by is some(id) { :early_setup(id) } else { :kept_setup },
  }
}

// An early setup whose booking isn't in `left`, and whose resetting hasn't begun in `day`.
pub spec fn is_idle(
  building: Building,
  day: [Booking],
  left: [Booking],
  minute: Int,
  it: Booking,
) -> Bool {
  :early_setup(id) = it.kind else return false
  not has_begun(building, day, it, minute)
    and every other in left { other.id != id or other.kind != :meeting }
}

// The day once the booking with this id has been removed or has moved to another, at `minute`.
pub fn after_leaving(building: Building, day: [Booking], id: Int, minute: Int) -> List<Booking> {
  spec others = day.filter(it => it.id != id)

  // Nothing goes with it but idle setups, and the rest stay as they were.
  claim every it in result { others.has(it) }
  claim result.filter(it => not is_idle(building, day, others, minute, it))
    == others.filter(it => not is_idle(building, day, others, minute, it))
  claim result == others or is_sound(building, result)
  claim if day.all(it => it.id != id) { result == day }

  // The caretaker is left no setup that nobody needs.
  claim if day.any(it => it.id == id) {
    every it in result {
      not is_idle(building, day, others, minute, it)
        or not is_sound(building, result.filter(other => other != it))
    }
  }

  without(day, id)
}
