import ./booking { Booking }
import ./helpers { at, meeting }
import ./sample { ash, elm, great_hall, oak, oak_and_elm, offices }

test "a part is shown being reset, even before its neighbor has closed the wall" {
  day = schedule.entries(offices(), [
    meeting(1, oak_and_elm, 900, 1000, :cabaret),
    meeting(2, elm, 1100, 1200, :cabaret),
    meeting(3, oak, 1105, 1200, :classroom),
  ])
  found = spaces(offices().halls[0], day, at(1045))
  expect found.map(it => it.room) == [oak, elm, ash]
  expect found[0].holder?.booking.id == 3 and found[1].holder is none
}

fn put_back_after(bookings: [Booking]) -> List<Job> {
  closing_jobs(offices().halls[0], schedule.entries(offices(), bookings))
}

test "putting a combined room back closes every wall in it" {
  expect put_back_after([meeting(1, great_hall, 900, 1000, :theatre)]) == [
    :close_wall(0),
    :close_wall(1),
    :rearrange(1, :theatre, :classroom),
    :rearrange(2, :theatre, :boardroom),
  ]
}

test "putting back leaves alone what a later booking has already put back" {
  day = [meeting(1, great_hall, 900, 1000, :boardroom), meeting(2, oak, 2000, 2100, :theatre)]
  expect put_back_after(day) == [:close_wall(1), :rearrange(1, :boardroom, :classroom)]
  expect put_back_after([]) == []
}
