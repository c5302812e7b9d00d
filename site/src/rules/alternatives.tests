import ./helpers { at, meeting, monday, tight_day }
import ./sample { elm, great_hall, ivy, oak, offices }

fn described(offers: [Booking]) -> List<Text> {
  offers.map(offer => "{offices().name(offer.slot.room)} {offer.slot.times()}")
}

test "the nearest times leave room for the resetting on both sides" {
  day = [meeting(1, elm, 1200, 1300, :cabaret)]
  wanted = meeting(2, great_hall, 1200, 1300, :theatre, people: 120)

  // Dividing takes two walls and Elm's furniture. Joining takes the walls, Elm's and Ash's.
  expect described(nearest(offices(), day, wanted))
    == ["Great Hall 10:25–11:25", "Great Hall 13:40–14:40"]
  expect described(nearest(offices(), day, wanted, earliest: at(1030)))
    == ["Great Hall 13:40–14:40"]
}

test "a group that's too large is offered the smallest rooms that seat it" {
  wanted = meeting(1, ivy, 1000, 1100, :cabaret, people: 30)
  expect described(nearest(offices(), [], wanted))
    == ["Oak 10:00–11:00", "Garden Suite 10:00–11:00", "Elm + Ash 10:00–11:00"]
}

test "rooms without the equipment aren't offered" {
  wanted = Booking {
    ..meeting(1, ivy, 1000, 1100, :cabaret),
    equipment: [:video, :microphones, :whiteboard],
  }

  expect described(nearest(offices(), [], wanted))
    == ["Oak + Elm 10:00–11:00", "Great Hall 10:00–11:00"]
}

test "nothing is offered to a group that no room seats in that layout" {
  expect nearest(offices(), [], meeting(1, oak, 1000, 1100, :cabaret, people: 79)).is_empty()
}

test "when Friday is full, Monday is offered" {
  friday = Date { year: 2027, month: 3, day: 5 }
  var diary = Diary(offices())
  diary.book(friday, meeting(1, oak, 700, 2100, :theatre))
  wanted = meeting(2, great_hall, 1200, 1300, :theatre, people: 120)
  expect nearest(offices(), diary.on(friday), wanted).is_empty()
  expect on_a_later_day(diary, friday, wanted) == (Date { year: 2027, month: 3, day: 8 }, wanted)
}

test "a booking that can't leave its day isn't offered another" {
  var diary = Diary(offices())
  diary.set_day(monday, tight_day())
  expect on_a_later_day(diary, monday, tight_day()[0]) is none
}

// The day of March that's offered for Monday the 1st, when the hall is taken until `last_full`.
fn day_offered(last_full: Int) -> Int? {
  var diary = Diary(offices())
  for day in 1..=last_full {
    diary.book(Date { ..monday, day }, meeting(day, oak, 700, 2100, :theatre))
  }

  wanted = meeting(99, great_hall, 1200, 1300, :theatre, people: 120)
  (date, _) = try on_a_later_day(diary, monday, wanted)
  date.day
}

test "later days are searched for two weeks, and no further" {
  expect day_offered(1) == 2 and day_offered(4) == 5
  expect day_offered(5) == 8 and day_offered(11) == 12
  expect day_offered(12) == 15
  expect day_offered(15) is none
}
