// Removing a booking can give the next one more furniture to change. In a combined room, there may
// not be time for that, since another of its parts can be in use until just before.
import ./booking { Booking, Slot, step }

// What's left of a booking whose furniture `next` relies on: a few minutes for the caretaker alone.
// It has the same start and layout, so nobody's setup changes, and it always fits.
pub fn early_setup(removed: Booking, next: Booking) -> Booking {
  Booking {
    ..removed,
    title: "Early setup",
    slot: Slot { ..removed.slot, end: removed.slot.start + step },
    people: 1,
    equipment: [],
    kind: :early_setup(next.id),
  }
}
