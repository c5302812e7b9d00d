import ./booking { Booking }
import ./furniture { Layout }
import ./helpers { at, dawn, day_of, march, meeting, slot, tight_afternoon }
import ./pattern { Pattern }
import ./sample { oak, offices }
import ./series { Request }
import ./setup { reset_minutes }
import ./training {
  after, extension, from_day, id_on, training, training_days, training_id, with_settled_training,
  with_training, with_weekly_quiz,
}

fn from(diary: Diary, day: Int) -> SeriesRemoval {
  SeriesRemoval { cut: :from_meeting(id_on(day)), meetings: this_and_later(diary, id_on(day)) }
}

test "later means on a later day, as they now stand" {
  var diary = with_training()
  diary.move_to(march(25), copy diary.on(march(9))[0], dawn)
  diary.move_to(march(3), copy diary.on(march(30))[0], dawn)
  diary.move_to(march(23), Booking { ..diary.on(march(2))[0], slot: slot(oak, 1500, 1600) }, dawn)
  from(diary, 23).carry_out(edit diary, dawn)
  expect training_days(diary) == [3, 16, 23] and diary.on(march(23))[0].id == id_on(2)
}

test "an early setup is kept only where it's needed, and only once that's agreed" {
  var diary = with_weekly_quiz(), removing = from(diary, 2)
  expect removing.carry_out(edit diary, dawn) fails Outdated {}
  expect diary == with_weekly_quiz()

  removing.agreed = removing.rushed(diary, dawn)
  expect removing.agreed.map(it => "{it.date} {it.booking.title}") == ["2027-03-09 Lunch"]
  removing.carry_out(edit diary, dawn)
  (day, lunch) = (diary.on(march(9)), removing.agreed[0].booking)
  expect diary.on(march(2)).is_empty() and diary.on(march(16)).is_empty()
  expect day[0].is_for(lunch) and day.all(it => it.series is none)
  expect reset_minutes(offices(), day, lunch) == 10
}

test "a meeting's own early setup goes with it" {
  var diary = with_training()
  diary.book(march(16), meeting(1, oak, 800, 900, :classroom))
  diary.keep_setup(march(16), 1, id_on(16), dawn)
  from(diary, 9).carry_out(edit diary, dawn)
  expect diary.on(march(16)).is_empty()
}

test "two on one day leave a setup only if they can't go together" {
  var diary = with_training()
  layout = each(Layout.theatre, Layout.cabaret)
  second = Booking { ..diary.on(march(30))[0], slot: slot(oak, 1200, 1300), layout }
  diary.move_to(march(23), second, dawn)
  for booking in tight_afternoon() { diary.book(march(23), Booking { ..booking, layout }) }
  removing = SeriesRemoval { ..from(diary, 16), agreed: from(diary, 16).rushed(diary, dawn) }
  removing.carry_out(edit diary, dawn)
  expect training_days(diary) == [2, 9]
  expect diary.on(march(23)).count(it => it.is_setup()) == if layout == :theatre { 0 } else { 1 }
}

test "today's meeting is asked about once its resetting has begun, even as a later one" {
  var diary = with_training(), removing = from(diary, 2)
  now = Now { date: march(9), minute: at(945) }
  expect removing.in_doubt(diary, Now { ..now, minute: at(944) }) is none
  expect removing.carry_out(edit diary, now) fails Outdated {}
  is_set_out = each(true, false)
  removing.set_out[id_on(9)] = is_set_out
  removing.carry_out(edit diary, now)
  expect diary.on(march(9)).any(it => it.leftover == :kept_setup) == is_set_out
  expect training_days(diary) == []
}

test "nothing is removed if another tab has just changed which meetings are later" {
  var diary = with_training()
  removing = from(diary, 16)
  diary.move_to(march(25), copy diary.on(march(each(9, 16, 30)))[0], dawn)
  before = copy diary
  expect removing.carry_out(edit diary, dawn) fails Outdated {}
  expect diary == before
}

fn until(diary: Diary, last: Date) -> SeriesRemoval {
  meetings = lost_after(diary, training_id, last) else panic("that last date is refused")
  SeriesRemoval {
    cut: :after_date(training_id, last, diary.meetings(training_id)[0].booking.id),
    meetings,
  }
}

fn ended(take diary: Diary, last: Date) -> Diary {
  until(diary, last).carry_out(edit diary, dawn)
  diary
}

fn move(edit diary: Diary, day: Int, date: Date) {
  diary.move_to(date, copy diary.on(march(day))[0], dawn)
}

test "an earlier last date keeps a meeting that's on it, and needn't be the pattern's" {
  for (last, left) in [(2, 1), (8, 1), (15, 2), (16, 3), (18, 3), (29, 4)] {
    diary = ended(with_training(), march(last))
    expect training_days(diary) == [2, 9, 16, 23][..left]
    expect diary.pattern(training_id) == Pattern { ..training().pattern, last: march(last) }
  }

  expect lost_after(with_training(), training_id, march(each(1, 30, 31))) is none
}

test "an earlier last date goes by where the meetings now are, even beyond the old one" {
  var diary = with_training()
  move(edit diary, 9, each(march(25), day_of(2027, 4, 20)))
  move(edit diary, 30, march(12))
  diary = ended(diary, march(16))
  expect training_days(diary) == [2, 12, 16]

  // The meeting of the 30th has been held on the 12th, so it isn't made again.
  expect training_days(after(diary, extension(diary, 2, day_of(2027, 4, 6)))) == [2, 12, 16, 23, 6]
}

test "an extension brings back the dates that were cut off, but no skipped or removed one" {
  var diary = with_settled_training()
  diary.remove(march(30), id_on(30), dawn)
  for last in [march(9), march(2), march(20)] {
    diary = ended(diary, last)
    var request = extension(diary, 2, day_of(2027, 4, 6))

    // If the 9th comes back, it's a new meeting, and has the Quiz in its way again.
    request.choices[request.new_id_on(march(9))] = :pick(slot(oak, 1400, 1500))
    diary = after(diary, request)
    expect training_days(diary) == [2, 9, 23, 6]
  }
}

test "a series can end before its first date, and an extension adds none before that" {
  var diary = with_training()
  move(edit diary, 30, day_of(2027, 2, 15))
  diary = ended(diary, day_of(2027, 2, 15))
  diary.move_to(march(1), copy diary.meetings(training_id)[0].booking, dawn)
  expect training_days(after(diary, extension(diary, 1, march(9)))) == [1, 2, 9]
}

test "no last date is saved if another tab has just changed what it would do" {
  var diary = with_training()
  from(diary, 16).carry_out(edit diary, dawn)
  removing = until(diary, march(12))
  match each(1, 2, 3, 4) {
    1 => move(edit diary, 9, march(13))
    2 => diary = ended(diary, march(10))
    3 => diary = after(diary, extension(diary, 2, day_of(2027, 4, 6)))
    else => from(diary, 2).carry_out(edit diary, dawn)
  }

  before = copy diary
  expect removing.carry_out(edit diary, dawn) fails Outdated {}
  expect diary == before
}

test "a change to later ones leaves the last date that another tab has just brought forward" {
  diary = after(Diary(offices()), Request {
    ..training(),
    pattern: Pattern { ..training().pattern, last: march(31) },
  })

  stale = Request {
    ..from_day(diary, 9, it => Booking { ..it, people: 5 }),
    pattern: Pattern { ..training().pattern, last: march(31) },
  }

  expect after(ended(diary, march(30)), stale).pattern(training_id)?.last == march(30)
}
