import ./generated { BookingPlan, Site }
import ./helpers { at, dawn, diary_with, meeting, monday, tight_day, tuesday }
import ./model { every_room, walk_through }
import ./sample { elm, great_hall, ivy, oak, offices }

fn described(offers: [Booking]) -> List<Text> {
  offers.map(offer => "{offices().name(offer.slot.room)} {offer.slot.times()}")
}

test "the nearest times leave room for the resetting on both sides" {
  day = [meeting(1, elm, 1200, 1300, :cabaret)]
  wanted = meeting(2, great_hall, 1200, 1300, :theatre, people: 120)

  // Dividing takes two walls and Elm's furniture. Joining takes the walls, Elm's and Ash's.
  expect described(nearest(offices(), day, wanted))
    == ["Great Hall 10:25–11:25", "Great Hall 13:40–14:40"]
  expect described(nearest(offices(), day, wanted, earliest: at(1030)))
    == ["Great Hall 13:40–14:40"]
}

test "an offer's resetting is still to come just if it's for today, and the meeting isn't over" {
  (date, end, earliest) = each((monday, 1005, 1000), (monday, 1000, 700), (tuesday, 1005, 700))
  expect earliest_offer(date, at(end), Now { date: monday, minute: at(1000) }) == at(earliest)
}

test "a group that's too large is offered the smallest rooms that seat it" {
  wanted = meeting(1, ivy, 1000, 1100, :cabaret, people: 30)
  expect described(nearest(offices(), [], wanted))
    == ["Oak 10:00–11:00", "Garden Suite 10:00–11:00", "Elm + Ash 10:00–11:00"]
}

test "rooms without the equipment aren't offered" {
  wanted = Booking {
    ..meeting(1, ivy, 1000, 1100, :cabaret),
    equipment: [:video, :microphones, :whiteboard],
  }

  expect described(nearest(offices(), [], wanted))
    == ["Oak + Elm 10:00–11:00", "Great Hall 10:00–11:00"]
}

test "nothing is offered to a group that no room seats in that layout" {
  expect nearest(offices(), [], meeting(1, oak, 1000, 1100, :cabaret, people: 79)).is_empty()
}

test "when Friday is full, Monday is offered" {
  friday = Date { year: 2027, month: 3, day: 5 }
  var diary = Diary(offices())
  diary.book(friday, meeting(1, oak, 700, 2100, :theatre))
  wanted = meeting(2, great_hall, 1200, 1300, :theatre, people: 120)
  expect nearest(offices(), diary.on(friday), wanted).is_empty()
  expect on_a_later_day(diary, friday, wanted, dawn)
    == :offered(Date { year: 2027, month: 3, day: 8 }, wanted)
}

test "a booking that can't leave its day isn't offered another" {
  diary = diary_with(tight_day())
  expect on_a_later_day(diary, monday, tight_day()[0], dawn) is :stuck(_)
}

// The day of March that's offered for Monday the 1st, when the hall is taken until `last_full`.
fn day_offered(last_full: Int) -> Int? {
  var diary = Diary(offices())
  for day in 1..=last_full {
    diary.book(Date { ..monday, day }, meeting(day, oak, 700, 2100, :theatre))
  }

  wanted = meeting(99, great_hall, 1200, 1300, :theatre, people: 120)
  :offered(date, _) = on_a_later_day(diary, monday, wanted, dawn) else return none
  date.day
}

test "later days are searched for two weeks, and no further" {
  expect day_offered(1) == 2 and day_offered(4) == 5
  expect day_offered(5) == 8 and day_offered(11) == 12
  expect day_offered(12) == 15
  expect day_offered(15) is none
}

type TimeNow = Int where 0 <= it < 24 * 60

// The starts in this room that the model can run with no resetting before `earliest`, in order.
fn free_starts(
  building: Building,
  day: [Booking],
  wanted: Booking,
  room: Room,
  earliest: Int,
) -> List<Int> {
  (others, length) = (day.filter(it => it.id != wanted.id), wanted.slot.length())
  var starts = List<Int>()
  for start in 420..=1260 - length by 5 {
    tried = Booking { ..wanted, slot: Slot { room, start, end: start + length } }
    resets = walk_through(building, others + [tried]) else continue
    if start - resets[tried.id] >= earliest { starts.push(start) }
  }

  starts
}

// The wanted booking often has a saved one's id, as it does when that one is being edited.
test "the offers are the nearest on each side in the same room, and the best three other rooms" (
  site: Site,
  plans: [BookingPlan; 16],
  last: BookingPlan,
  now: TimeNow?,
) {
  diary = site.diary_after(plans)
  (building, day) = (diary.building, diary.on(monday))
  (wanted, earliest) = (site.booking(last), now else 420)
  (home, start) = (wanted.slot.room, wanted.slot.start)
  offers = nearest(building, day, wanted, earliest: earliest).map(offer => offer.slot)

  var chosen = List<(Int, Int)>(), passed_over = List<(Int, Int)>()
  for room in every_room(building) {
    free = free_starts(building, day, wanted, room, earliest)
    offered: List<Int> = offers.filter(it => it.room == room).map(it => it.start)
    if room == home {
      sides: List<Int?> = [free.last_where(it => it < start), free.first_where(it => it >= start)]
      expect offered.sorted() == sides.filter_map(it => it)
      continue
    }

    best = free.min_by(it => (it - start).abs()) else {
      expect offered.is_empty()
      continue
    }

    expect offered.is_empty() or offered == [best]
    merit = ((best - start).abs(), building.seats(room, wanted.layout))
    if offered.is_empty() { passed_over.push(merit) } else { chosen.push(merit) }
  }

  expect chosen.size == min(3, chosen.size + passed_over.size)
  expect chosen.all(merit => passed_over.all(other => merit <= other))
  order = offers.map(it => {
    ((it.start - start).abs(), it.room != home, building.seats(it.room, wanted.layout))
  })

  expect order == order.sorted()
}
