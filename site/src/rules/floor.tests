import ./helpers { at, meeting }
import ./sample { ash, elm, oak, oak_and_elm, offices }

test "a part is shown being reset, even before its neighbor has closed the wall" {
  day = schedule.entries(offices(), [
    meeting(1, oak_and_elm, 900, 1000, :cabaret),
    meeting(2, elm, 1100, 1200, :cabaret),
    meeting(3, oak, 1105, 1200, :classroom),
  ])
  found = spaces(offices().halls[0], day, at(1045))
  expect found.map(it => it.room) == [oak, elm, ash]
  expect found[0].holder?.booking.id == 3 and found[1].holder is none
}
