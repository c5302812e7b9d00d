import json
import ./diary { Diary }
import ./helpers { at, dawn, diary_with, meeting, monday, tight_afternoon, tight_day, tuesday }
import ./now { Now }
import ./sample { elm, oak, oak_and_elm, offices }

// The Quiz (1) has become an early setup for Lunch (3). It's in Oak, and is reset from 08:45.
fn with_early_setup(more: [Booking] = []) -> Diary {
  var diary = diary_with(tight_day())
  diary.keep_setup(monday, 1, 3, dawn)
  for booking in more { diary.book(monday, booking) }
  diary
}

fn ids(diary: Diary) -> List<Int> { diary.on(monday).map(it => it.id).sorted() }

test "an early setup goes with its booking until the minute that its resetting begins" {
  (date, time, stays) = each(
    (monday.plus_days(-1) else panic("there was a Sunday"), 2300, false),
    (monday, 844, false),
    (monday, 845, true),
    (tuesday, 10, true),
  )
  now = Now { date, minute: at(time) }
  var diary = with_early_setup()
  if each(true, false) {
    diary.remove(monday, 3, now)
  } else {
    diary.move_to(tuesday, tight_day()[2], now)
  }

  expect ids(diary).has(1) == stays and ids(diary).has(2)
}

test "an early setup stays while its booking does, even once that could do without it" {
  var diary = with_early_setup()
  diary.remove(monday, 2, dawn)
  expect ids(diary) == [1, 3]
}

test "an early setup stays if another booking needs it, and then goes with that one" {
  var diary = with_early_setup(tight_afternoon())
  diary.remove(monday, 3, dawn)
  expect ids(diary) == [1, 2, 4, 5]
  diary.remove(monday, 5, dawn)
  expect ids(diary) == [2, 4]
}

test "an early setup goes when its booking becomes an early setup in turn" {
  var diary = with_early_setup(tight_afternoon())
  diary.remove(monday, 2, dawn)
  diary.keep_setup(monday, 3, 5, dawn)
  expect ids(diary) == [3, 4, 5]
}

test "if that second setup needs the first, both stay until the last booking goes" {
  var diary = with_early_setup(tight_afternoon())
  diary.keep_setup(monday, 3, 5, dawn)
  expect ids(diary) == [1, 2, 3, 4, 5]
  diary.remove(monday, 5, dawn)
  expect ids(diary) == [2, 4]
}

test "a booking can leave with its early setup, though it couldn't have left alone" {
  // Meeting 5 relies on finding Oak in theatre, as usual.
  var diary = with_early_setup([
    meeting(3, oak, 1100, 1200, :theatre),
    meeting(4, elm, 1300, 1450, :theatre),
    meeting(5, oak_and_elm, 1500, 1600, :theatre),
  ])
  expect not is_sound(offices(), without(diary.on(monday), 3))
  diary.remove(monday, 3, dawn)
  expect ids(diary) == [2, 4, 5]
}

test "an early setup goes when its booking is removed and the next is moved" {
  var diary = with_early_setup(tight_afternoon())
  diary.replace(monday, 3, meeting(5, oak_and_elm, 1600, 1700, :cabaret), dawn)
  expect ids(diary) == [2, 4, 5]
}

test "keeping a booking's setup takes its early setup only if no other jobs change" {
  // Meeting 3 has been moved to before its early setup, which meeting 4 may still gain by.
  var diary = with_early_setup([meeting(3, elm, 730, 800, :cabaret)])
  (is_used, later) = (each(true, false), meeting(4, oak, 1400, 1500, :cabaret))
  if is_used { diary.book(monday, each(later, setup_of(later, 2))) }
  diary.keep_setup(monday, 3, none, Now { date: monday, minute: at(720) })
  expect ids(diary).has(1) == is_used and ids(diary).has(3)
}

test "both kinds of setup are restored from a backup" {
  var diary = with_early_setup()
  diary.keep_setup(monday, 2, none, dawn)
  expect Diary.from_saved(json.encode(diary)) == diary
}
