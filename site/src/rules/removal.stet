// What a removed booking leaves behind.
import ./booking { Booking, Slot, step }

// A few minutes for the caretaker alone, with the same start, room and layout. It's an early setup
// if the booking with the id `needed_by` hasn't the time to change all of that furniture itself.
// Otherwise it's kept because the room has been set out already.
pub fn setup_of(removed: Booking, needed_by: Int?) -> Booking {
  Booking {
    ..removed,
    title: if needed_by is none { "Setup kept from {removed.title}" } else { "Early setup" },
    slot: Slot { ..removed.slot, end: removed.slot.start + step },
    people: 1,
    equipment: [],
    kind: if needed_by is some(id) { :early_setup(id) } else { :kept_setup },
  }
}
