// Why a booking can be tried in its own hall alone.
import ./booking { Booking }
import ./building { Building }
import ./day { in_hall, including, is_sound }
import ./setup { jobs_go_by_the_hall, reset_start }

pub proof fn fitting_its_hall_is_enough(building: Building, day: [Booking], offer: Booking) {
  spec hall = including(in_hall(day, offer.slot.room.hall), offer)
  spec whole = including(day, offer)

  require is_sound(building, day) and is_sound(building, hall)
  require day.all(it => it.id != offer.id)

  claim is_sound(building, whole)
  claim reset_start(building, whole, offer) == reset_start(building, hall, offer)

  prove whole == day + [offer]
  prove hall == in_hall(day, offer.slot.room.hall) + [offer]
  prove every it in whole {
    if it.slot.room.hall == offer.slot.room.hall {
      hall.has(it) and reset_start(building, whole, it) == reset_start(building, hall, it)
    } else {
      reset_start(building, whole, it) == reset_start(building, day, it)
    }
  } by {
    if it.slot.room.hall == offer.slot.room.hall {
      jobs_go_by_the_hall(building, hall, whole, it)
    } else {
      jobs_go_by_the_hall(building, day, whole, it)
    }
  }
}
