// The weekly Training that the tests of series share, and the bookings that get in its way.
import time { Date }
import ./booking { Booking }
import ./diary { Diary }
import ./helpers { dawn, march, meeting, slot, tight_day }
import ./pattern { Pattern }
import ./sample { garden_suite, great_hall, oak, offices }
import ./series { Request }

pub const training_id = 7

pub fn training() -> Request {
  Request {
    date: march(2),
    booking: Booking { ..meeting(99, oak, 1000, 1100, :classroom, people: 20), title: "Training" },
    series: training_id,
    pattern: Pattern { repeat: :weekly, first: march(2), last: march(30) },
    id_base: 100,
  }
}

// The id of the Training that's made for this day of March.
pub fn id_on(day: Int) -> Int { training().new_id_on(march(day)) }

pub fn with_clashes() -> Diary {
  var diary = Diary(offices())
  conference = meeting(2, great_hall, 900, 1030, :theatre, people: 100)
  diary.book(march(9), Booking { ..meeting(1, oak, 900, 945, :cabaret), title: "Quiz" })
  diary.book(march(16), Booking { ..conference, title: "Conference" })
  diary
}

pub fn after(take diary: Diary, request: Request) -> Diary {
  listed = series.lines(diary, request, dawn)
  series.save(edit diary, request, listed, dawn)
  diary
}

pub fn with_training() -> Diary { after(Diary(offices()), training()) }

// 9 March is in the Garden Suite, and 16 March is skipped.
pub fn with_settled_training() -> Diary {
  var request = training()
  request.choices[id_on(9)] = :pick(slot(garden_suite, 1000, 1100))
  request.choices[id_on(16)] = :skip
  after(with_clashes(), request)
}

// The tight day's Quiz is weekly from `first` to `last`, and only `tight` has its Bingo and Lunch.
pub fn with_weekly_quiz(
  first: Date = march(2),
  last: Date = march(16),
  tight: Date = march(9),
) -> Diary {
  var diary = after(Diary(offices()), Request {
    ..training(),
    date: first,
    booking: tight_day()[0],
    pattern: Pattern { repeat: :weekly, first, last },
  })

  for booking in tight_day()[1..] { diary.book(tight, booking) }
  diary
}

// The form of the first Training on this day of March, set to "this and later ones".
pub fn from_day(diary: Diary, day: Int, change: fn(Booking) -> Booking) -> Request {
  opened = diary.meetings(training_id).first_where(it => it.date == march(day))?.booking
    else panic("there's no Training then")
  Request {
    ..training(),
    date: march(day),
    booking: change(opened),
    opened_as: opened,
    id_base: 900,
  }
}

pub fn extension(diary: Diary, day: Int, last: Date) -> Request {
  kept = diary.pattern(training_id) else panic("there's no Training")
  Request { ..from_day(diary, day, it => it), pattern: Pattern { ..kept, last }, opened_as: none }
}

pub fn training_days(diary: Diary) -> List<Int> {
  diary.meetings(training_id).map(it => Int(it.date.day))
}
