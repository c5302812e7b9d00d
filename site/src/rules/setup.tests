import ./helpers { meeting }
import ./sample { ash, elm, fern, great_hall, oak, offices }

test "the first booking of the day starts from the usual layouts, with the walls closed" {
  talk = meeting(1, great_hall, 900, 1000, :theatre)
  expect jobs(offices(), [talk], talk) == [
    :open_wall(0),
    :open_wall(1),
    :rearrange(1, :classroom, :theatre),
    :rearrange(2, :boardroom, :theatre),
  ]
  expect reset_minutes(offices(), [talk], talk) == 40
}

test "only the latest earlier booking in the same part counts, in whatever order they were made" {
  lunch = meeting(1, oak, 1300, 1400, :cabaret)
  day = [
    meeting(2, oak, 1100, 1200, :classroom),
    meeting(3, oak, 1600, 1700, :u_shape),
    lunch,
    meeting(4, oak, 800, 900, :boardroom),
    meeting(5, elm, 1200, 1230, :theatre),
    meeting(6, fern, 1200, 1230, :theatre),
  ]
  expect jobs(offices(), day, lunch) == [:rearrange(0, :classroom, :cabaret)]
  expect reset_minutes(offices(), day, lunch) == 20
}

test "the same room in the same layout needs no time" {
  day = [meeting(1, great_hall, 900, 1000, :cabaret), meeting(2, great_hall, 1000, 1100, :cabaret)]
  expect reset_minutes(offices(), day, day[1]) == 0
}

test "the middle of an open hall needs both of its walls closed" {
  day = [meeting(1, great_hall, 900, 1000, :theatre), meeting(2, elm, 1100, 1200, :theatre)]
  expect jobs(offices(), day, day[1]) == [:close_wall(0), :close_wall(1)]
}

test "a wall is closed only once, even for bookings that start together" {
  day = [
    meeting(1, great_hall, 900, 1000, :theatre),
    meeting(2, ash, 1130, 1200, :theatre),
    meeting(3, elm, 1100, 1200, :theatre),
    meeting(4, oak, 1100, 1200, :theatre),
  ]
  expect jobs(offices(), day, day[3]) == [:close_wall(0)]
  expect jobs(offices(), day, day[2]) == [:close_wall(1)]
  expect jobs(offices(), day, day[1]) == []
}
