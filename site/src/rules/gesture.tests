import ./helpers { at, slot }
import ./sample { elm, oak }

const talk = slot(oak, 1025, 1125)

test "a row is drawn on in either direction, and the drawing stays in that row" {
  expect dragged(talk, :row, at(902), at(1025), elm) == slot(oak, 900, 1030)
  expect dragged(talk, :row, at(1025), at(902), elm) == slot(oak, 900, 1030)
}

test "a drawing's ends go to the nearest quarter hours" {
  expect dragged(talk, :row, at(858), at(1002), oak) == slot(oak, 900, 1000)
  expect dragged(talk, :row, at(2058), 2000, oak) == slot(oak, 2045, 2100)
}

test "a booking that's moved straight down keeps its time" {
  expect dragged(talk, :body, at(1100), at(1104), elm) == slot(elm, 1025, 1125)
  expect dragged(talk, :body, at(1100), at(1133), elm) == slot(elm, 1100, 1200)
}

test "an end can't be dragged past the other" {
  expect dragged(talk, :start, at(1025), at(1500), oak) == slot(oak, 1110, 1125)
  expect dragged(talk, :end, at(1125), at(800), oak) == slot(oak, 1025, 1040)
}

test "a drag to anywhere leaves the booking within the day" (grip: Grip, from: i16, to: i16) {
  found = dragged(talk, grip, from, to, elm)
  expect at(700) <= found.start < found.end <= at(2100)
}
