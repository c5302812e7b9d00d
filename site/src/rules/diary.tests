import ./generated { BookingPlan, Site }
import ./helpers { dawn, diary_with, march, meeting, monday, tight_day, tuesday }
import ./sample { ash, elm, elm_and_ash, great_hall, ivy, oak, oak_and_elm, offices }
import ./setup { reset_minutes }

test "a hall and its parts can't be booked at once, but two parts can" {
  var diary = diary_with([meeting(1, oak_and_elm, 1000, 1100, :theatre)])
  for room in [great_hall, oak_and_elm, elm_and_ash, oak, elm] {
    expect diary.book(monday, meeting(2, room, 1055, 1200, :theatre)) fails Refusal {
      fault: :clash(_, _),
      ..,
    }
  }

  diary.book(monday, meeting(2, ash, 1000, 1100, :theatre))
  diary.book(tuesday, meeting(3, great_hall, 1000, 1100, :theatre))
}

test "a hall's resetting can't begin while one of its parts is in use" {
  var diary = diary_with([meeting(1, oak, 900, 1000, :theatre)])
  expect diary.book(monday, meeting(2, great_hall, 1035, 1200, :theatre)) fails Refusal {
    fault: :rushed(Booking { id: 2, .. }, some(Booking { id: 1, .. })),
    ..,
  }

  diary.book(monday, meeting(2, great_hall, 1040, 1200, :theatre))
}

test "resetting can't begin before the building opens" {
  var diary = Diary(offices())
  expect diary.book(monday, meeting(1, oak, 710, 800, :cabaret)) fails Refusal {
    fault: :rushed(_, none),
    ..,
  }

  diary.book(monday, meeting(1, oak, 715, 800, :cabaret))
}

test "a booking has to leave the next one time to put the furniture back" {
  var diary = diary_with([meeting(1, oak, 1100, 1200, :theatre)])
  expect diary.book(monday, meeting(2, oak, 1000, 1055, :cabaret)) fails Refusal {
    fault: :rushed(Booking { id: 1, .. }, _),
    ..,
  }

  diary.book(monday, meeting(2, oak, 1000, 1100, :theatre))
}

test "a room has to have the seats and the equipment" {
  var diary = Diary(offices())
  full = meeting(1, ivy, 900, 1000, :u_shape, people: 8)
  expect diary.book(monday, Booking { ..full, people: 9 }) fails Refusal {
    fault: :too_small(_),
    ..,
  }

  expect diary.book(monday, Booking { ..full, equipment: [:whiteboard, :video] }) fails Refusal {
    fault: :lacks(_, :video),
    ..,
  }

  diary.book(monday, full)
}

test "removing a booking changes the setup of the one after it" {
  last = meeting(2, oak, 1100, 1200, :cabaret)
  var diary = diary_with([meeting(1, oak, 900, 1000, :classroom), last])
  expect reset_minutes(diary.building, diary.on(monday), last) == 20
  diary.remove(monday, 1, dawn)
  expect reset_minutes(diary.building, diary.on(monday), last) == 15
}

test "a booking can't leave if the next would then have too little time" {
  var diary = diary_with(tight_day())
  expect diary.remove(monday, 1, dawn) fails Refusal {
    fault: :rushed(Booking { id: 3, .. }, _),
    ..,
  }

  expect diary.move_to(tuesday, tight_day()[0], dawn) fails Refusal { .. }
  expect diary.on(monday) == tight_day() and diary.on(tuesday).is_empty()
}

test "a booking that moves to another day leaves the first" {
  talk = meeting(1, oak, 900, 1000, :theatre)
  var diary = diary_with([talk])
  diary.move_to(tuesday, talk, dawn)
  diary.move_to(tuesday, talk, dawn)
  expect diary.on(monday).is_empty() and diary.on(tuesday) == [talk]
}

// Another tab may have moved it a moment before.
test "a booking that takes a removed one's place leaves any other day" {
  (talk, quiz) = (meeting(1, oak, 900, 1000, :theatre), meeting(2, oak, 900, 1000, :theatre))
  var diary = diary_with([talk])
  diary.book(tuesday, quiz)
  diary.replace(monday, talk.id, quiz, dawn)
  expect diary.on(monday) == [quiz] and diary.on(tuesday).is_empty()
}

// The form goes by the refusal's date, and offers nothing to a booking that can't leave.
test "if a booking can neither leave nor arrive, the refusal is for the day that it would leave" {
  var diary = diary_with(tight_day())
  diary.book(tuesday, meeting(4, oak, 900, 1200, :theatre))
  expect diary.refusal_of(tuesday, tight_day()[0], dawn)?.date == monday
  expect diary.refusal_of(tuesday, tight_day()[2], dawn)?.date == tuesday
}

test "a saved diary reads back, unless it breaks the rules" {
  diary = diary_with(tight_day())
  saved = json.encode(diary)
  expect json.try_decode<Diary>(saved) == diary
  expect json.try_decode<Diary>(saved.replace(`"end":650`, `"end":655`)) is none
}

test "the backup of any building and day is restored as it was" (
  site: Site,
  plans: [BookingPlan; 12],
) {
  diary = site.diary_after(plans)
  expect Diary.from_saved(json.encode(diary)) == diary
}

test "a backup can't give two halls the same id" {
  backup = json.encode(Diary(offices()))
  expect Diary.from_saved(backup.replace(`"id":3`, `"id":2`)) is none
}

const daily = Pattern { repeat: :weekdays, first: monday, last: tuesday }

fn in_series(id: Int) -> Booking {
  Booking { ..meeting(id, oak, 900, 1000, :cabaret), series: 7 }
}

fn with_a_series() -> Diary {
  var diary = diary_with([in_series(1), meeting(3, ivy, 900, 1000, :theatre)])
  diary.book(tuesday, in_series(2))
  diary.record_pattern(7, daily)
  diary
}

test "a meeting that's moved stays in its series, and its setup doesn't" {
  var diary = with_a_series()
  diary.move_to(march(5), in_series(1), dawn)
  expect diary.meetings(7).map(it => it.date) == [tuesday, march(5)]
  diary.keep_setup(tuesday, 2, none, dawn)
  expect diary.on(tuesday)[0].series is none and diary.meetings(7).size == 1
}

test "a backup has its series" {
  expect Diary.from_saved(json.encode(with_a_series())) == with_a_series()
}

test "clearing past days forgets a pattern only along with its last meeting" {
  var diary = with_a_series()
  diary.clear_before(tuesday)
  expect diary.pattern(7) == daily
  diary.clear_before(march(3))
  expect diary.pattern(7) is none
}

test "an earlier last date notes the dates that were empty, and a backup keeps them" {
  var diary = with_a_series()
  diary.record_pattern(7, Pattern { ..daily, last: march(8) })
  diary.book(march(3), meeting(4, oak, 900, 1000, :theatre))
  diary.book(march(4), in_series(5))
  diary.shorten_pattern(7, march(4))
  diary.shorten_pattern(7, monday)
  expect diary.pattern(7) == Pattern { ..daily, last: monday, gaps: [5, 8, 3].map(march) }
  expect Diary.from_saved(json.encode(diary)) == diary
}
