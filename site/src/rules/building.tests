import ./sample { ash, elm_and_ash, fern, great_hall, library, oak, oak_and_elm, offices }

test "only neighboring parts combine" {
  names = offices().rooms().map(room => offices().name(room))
  expect names[..6] == ["Great Hall", "Oak + Elm", "Elm + Ash", "Oak", "Elm", "Ash"]
  expect names[6..] == ["Garden Suite", "Fern", "Ivy", "Library"]
}

test "rooms share floor if they have a part in common" {
  expect great_hall.shares_floor(ash) and oak_and_elm.shares_floor(elm_and_ash)
  expect not oak_and_elm.shares_floor(ash) and not oak.shares_floor(fern)
}

test "a combined room has the seats and the equipment of its parts" {
  expect offices().seats(great_hall, :theatre) == 130
  expect offices().seats(elm_and_ash, :cabaret) == 48
  expect offices().has_equipment(oak_and_elm, :video)
  expect not offices().has_equipment(elm_and_ash, :video)
}

test "a room can't take a layout that one of its parts can't" {
  var changed = offices()
  changed.halls[0].parts[2].seats[:cabaret] = 0
  expect changed.seats(great_hall, :cabaret) == 0
  expect changed.seats(oak_and_elm, :cabaret) == 54
  expect changed.seats(library, :theatre) == 0
}

test "a room that isn't there seats nobody" {
  expect offices().seats(Room { hall: 2, first: 1, last: 2 }, :theatre) == 0
  expect offices().seats(Room { hall: 9, first: 0, last: 0 }, :theatre) == 0
}

test "changing or removing a hall leaves the others alone" {
  [great, garden, last] = offices().halls else panic("the sample has three halls")
  renamed = Hall { ..garden, name: "Orangery" }
  expect offices().including(renamed).halls == [great, renamed, last]
  expect offices().without(garden.id).halls == [great, last]
}
