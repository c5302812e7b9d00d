import ./booking { Booking }
import ./furniture { Layout }
import ./helpers { at, dawn, march, meeting, slot, tight_afternoon }
import ./sample { oak, offices }
import ./setup { reset_minutes }
import ./training { id_on, training_days, with_training, with_weekly_quiz }

fn from(diary: Diary, day: Int) -> Ending {
  Ending { first: id_on(day), meetings: this_and_later(diary, id_on(day)) }
}

test "later means on a later day, as they now stand" {
  var diary = with_training()
  diary.move_to(march(25), copy diary.on(march(9))[0], dawn)
  diary.move_to(march(3), copy diary.on(march(30))[0], dawn)
  diary.move_to(march(23), Booking { ..diary.on(march(2))[0], slot: slot(oak, 1500, 1600) }, dawn)
  from(diary, 23).carry_out(edit diary, dawn)
  expect training_days(diary) == [3, 16, 23] and diary.on(march(23))[0].id == id_on(2)
}

test "an early setup is kept only where it's needed, and only once that's agreed" {
  var diary = with_weekly_quiz(), ending = from(diary, 2)
  expect ending.carry_out(edit diary, dawn) fails Outdated {}
  expect diary == with_weekly_quiz()

  ending.agreed = ending.rushed(diary, dawn)
  expect ending.agreed.map(it => "{it.date} {it.booking.title}") == ["2027-03-09 Lunch"]
  ending.carry_out(edit diary, dawn)
  (day, lunch) = (diary.on(march(9)), ending.agreed[0].booking)
  expect diary.on(march(2)).is_empty() and diary.on(march(16)).is_empty()
  expect day[0].is_for(lunch) and day.all(it => it.series is none)
  expect reset_minutes(offices(), day, lunch) == 10
}

test "a meeting's own early setup goes with it" {
  var diary = with_training()
  diary.book(march(16), meeting(1, oak, 800, 900, :classroom))
  diary.keep_setup(march(16), 1, id_on(16), dawn)
  from(diary, 9).carry_out(edit diary, dawn)
  expect diary.on(march(16)).is_empty()
}

test "two on one day leave a setup only if they can't go together" {
  var diary = with_training()
  layout = each(Layout.theatre, Layout.cabaret)
  second = Booking { ..diary.on(march(30))[0], slot: slot(oak, 1200, 1300), layout }
  diary.move_to(march(23), second, dawn)
  for booking in tight_afternoon() { diary.book(march(23), Booking { ..booking, layout }) }
  ending = Ending { ..from(diary, 16), agreed: from(diary, 16).rushed(diary, dawn) }
  ending.carry_out(edit diary, dawn)
  expect training_days(diary) == [2, 9]
  expect diary.on(march(23)).count(it => it.is_setup()) == if layout == :theatre { 0 } else { 1 }
}

test "today's meeting is asked about once its resetting has begun, even as a later one" {
  var diary = with_training(), ending = from(diary, 2)
  now = Now { date: march(9), minute: at(945) }
  expect ending.in_doubt(diary, Now { ..now, minute: at(944) }) is none
  expect ending.carry_out(edit diary, now) fails Outdated {}
  is_set_out = each(true, false)
  ending.set_out[id_on(9)] = is_set_out
  ending.carry_out(edit diary, now)
  expect diary.on(march(9)).any(it => it.leftover == :kept_setup) == is_set_out
  expect training_days(diary) == []
}

test "nothing is removed if another tab has just changed which meetings are later" {
  var diary = with_training()
  ending = from(diary, 16)
  diary.move_to(march(25), copy diary.on(march(each(9, 16, 30)))[0], dawn)
  before = copy diary
  expect ending.carry_out(edit diary, dawn) fails Outdated {}
  expect diary == before
}
