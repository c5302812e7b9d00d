import ./helpers { at, dawn, day_of, diary_with, march, meeting, slot, tight_day }
import ./sample { garden_suite, great_hall, oak, offices }
import ./training {
  after, extension, from_day, with_training, id_on, training, training_days, training_id,
  with_clashes, with_settled_training,
}

test "a new booking and a saved one make the same five meetings" {
  var diary = Diary(offices())
  if each(none, some(2), some(9), some(10)) is some(day) {
    diary.book(march(day), training().booking)
  }

  expect lines(diary, training(), dawn).all(it => it.outcome == :fits(15))
  booked = after(diary, training())
  expect training_days(booked) == [2, 9, 16, 23, 30]
  expect march(1).through(march(31)).sum(date => booked.on(date).size) == 5
  expect booked.pattern(training_id) == training().pattern
}

test "nothing is saved until each date that won't fit is skipped or has a pick" {
  var diary = with_clashes(), request = training()
  expect lines(diary, request, dawn).map(it => it.outcome is :wont_fit(_))
    == [false, true, true, false, false]
  request.choices[id_on(16)] = :skip
  listed = lines(diary, request, dawn)
  expect save(edit diary, request, listed, dawn) fails Outdated {}
  expect diary == with_clashes()

  booked = with_settled_training()
  picked = booked.on(march(9))[1]
  expect training_days(booked) == [2, 9, 23, 30] and picked.slot == slot(garden_suite, 1000, 1100)
  expect reset_minutes(offices(), booked.on(march(9)), picked) == 30
}

test "at least one date has to be left, and it needn't be the first" {
  var request = training()
  for day in [2, 9, 16, 23] { request.choices[id_on(day)] = :skip }
  expect training_days(after(with_clashes(), request)) == [30]
  request.choices[id_on(30)] = :skip
  expect not is_settled(lines(with_clashes(), request, dawn))
}

test "nothing is saved if a room has been taken, or a resetting time has changed" {
  var diary = Diary(offices())
  listed = lines(diary, training(), dawn)
  diary.book(march(23), meeting(3, oak, 800, each(900, 1100), :cabaret))
  before = copy diary
  expect save(edit diary, training(), listed, dawn) fails Outdated {}
  expect diary == before
}

test "another tab's booking that changes nothing listed is kept, along with the series" {
  var diary = Diary(offices())
  listed = lines(diary, training(), dawn)
  diary.book(march(23), meeting(3, garden_suite, 1000, 1100, :cabaret))
  save(edit diary, training(), listed, dawn)
  expect diary.on(march(23)).size == 2
}

test "a saved booking that can't leave its day is refused, and if it's skipped, stays as it was" {
  var diary = diary_with(tight_day())
  var request = Request { ..training(), booking: tight_day()[0] }
  expect lines(diary, request, dawn)[0].outcome is :wont_fit(refusal) and refusal.date == march(1)
  request.choices[1] = :skip
  booked = after(diary, request)
  expect training_days(booked) == [9, 16, 23, 30] and booked.on(march(1)) == tight_day()
}

fn offered(diary: Diary, request: Request, now: Now = dawn) -> List<Text> {
  offers(diary, request, now).map(it => "{offices().name(it.slot.room)} {it.slot.times()}")
}

test "the offers for a whole series go by the dates that aren't skipped, and not by the picks" {
  var request = training()
  if each(true, false) {
    request.choices[id_on(9)] = :pick(slot(garden_suite, 1000, 1100))
  }

  expect offered(with_clashes(), request)
    == ["Garden Suite 10:00–11:00", "Oak 10:55–11:55", "Elm + Ash 11:10–12:10"]
  request.choices[id_on(16)] = :skip
  expect offered(with_clashes(), request)
    == ["Garden Suite 10:00–11:00", "Elm + Ash 10:00–11:00", "Oak 10:05–11:05"]
}

test "no offer for a series has overdue resetting, though one may be over if the meeting is" {
  var diary = Diary(offices())
  diary.book(march(9), meeting(1, great_hall, 800, 1030, :theatre))
  request = Request {
    ..training(),
    booking: meeting(99, great_hall, 1000, 1100, :theatre, people: 100),
  }

  (time, times) =
    each((950, "10:30–11:30"), (951, "10:35–11:35"), (1110, "11:50–12:50"), (1130, "10:30–11:30"))
  expect offered(diary, request, Now { date: march(2), minute: at(time) }) == ["Great Hall {times}"]
}

test "only the details that were changed are copied, and only to later days" {
  var diary = with_training()
  odd = Booking {
    id: id_on(23),
    title: "Exam",
    slot: slot(garden_suite, 1400, 1630),
    people: 9,
    layout: :boardroom,
    equipment: [:video],
    series: training_id,
  }

  diary.book(march(23), odd)
  usual = diary.on(march(9))[0]
  (typed, expected) = each(
    (usual, odd),
    (Booking { ..usual, title: "Class" }, Booking { ..odd, title: "Class" }),
    (Booking { ..usual, people: 12 }, Booking { ..odd, people: 12 }),
    (Booking { ..usual, layout: :theatre }, Booking { ..odd, layout: :theatre }),
    (Booking { ..usual, equipment: [:screen] }, Booking { ..odd, equipment: [:screen] }),
    (
      Booking { ..usual, slot: slot(great_hall, 1000, 1100) },
      Booking { ..odd, slot: slot(great_hall, 1400, 1630) },
    ),
    (
      Booking { ..usual, slot: slot(oak, 1000, 1130) },
      Booking { ..odd, slot: slot(garden_suite, 1000, 1130) },
    ),
  )
  changed = after(diary, from_day(diary, 9, _ => typed))
  expect changed.on(march(9)) == [typed] and changed.on(march(23)) == [expected]
  expect changed.on(march(2)) == diary.on(march(2))
}

test "two meetings on one day change together if they can, and the second gives way if they can't" {
  var diary = with_training()
  diary.move_to(march(23), Booking { ..diary.on(march(30))[0], slot: slot(oak, 1100, 1200) }, dawn)

  // Neither could become a cabaret without the other.
  changed = after(diary, from_day(diary, 16, it => Booking { ..it, layout: :cabaret }))
  expect changed.on(march(23)).map(it => it.layout) == [:cabaret, :cabaret]
  later = from_day(diary, 16, it => Booking { ..it, slot: slot(oak, 1400, 1500) })
  expect lines(diary, later, dawn).map(it => it.wont_fit()) == [false, false, true]

  // The same day isn't later.
  expect lines(diary, from_day(diary, 23, it => it), dawn).size == 1
}

test "nothing is saved if another tab has just moved a meeting to a later day" {
  var diary = with_training()
  request = from_day(diary, 16, it => Booking { ..it, people: 5 })
  listed = lines(diary, request, dawn)
  diary.move_to(march(25), copy diary.on(march(each(9, 16, 23)))[0], dawn)
  expect save(edit diary, request, listed, dawn) fails Outdated {}
}

test "an extension follows the pattern from any meeting, and brings back no date" {
  var diary = with_settled_training()
  diary.remove(march(30), id_on(30), dawn)
  diary.move_to(march(11), copy diary.on(march(9))[1], dawn)
  diary = after(diary, extension(diary, 11, day_of(2027, 4, 14)))
  expect training_days(diary) == [2, 11, 23, 6, 13]
  added = copy diary.meetings(training_id)[4]
  expect added.booking.slot.room == garden_suite

  diary.remove(added.date, added.booking.id, dawn)
  diary = after(diary, from_day(diary, 2, it => Booking { ..it, people: 5 }))
  diary = after(diary, extension(diary, 2, day_of(2027, 4, 20)))
  expect training_days(diary) == [2, 11, 23, 6, 20]
}

test "an extension has to add a meeting" {
  sixth = day_of(2027, 4, 6)
  var request = extension(with_training(), 2, sixth)
  request.choices[request.new_id_on(sixth)] = :skip
  expect not is_settled(lines(with_training(), request, dawn))
}

test "two tabs can't both add the same dates" {
  var diary = with_settled_training()
  (mine, theirs) =
    (extension(diary, 2, day_of(2027, 4, 6)), extension(diary, 9, day_of(2027, 4, 6)))
  listed = lines(diary, mine, dawn)
  diary = after(diary, Request { ..theirs, id_base: 5000 })
  expect save(edit diary, mine, listed, dawn) fails Outdated {}
}
