import ./helpers { at, meeting }
import ./sample { ash, elm, great_hall, oak, offices }

test "a short booking inside a long one doesn't cut the hall's shade short" {
  day = entries(offices(), [
    meeting(1, oak, 1400, 1500, :cabaret),
    meeting(2, ash, 1000, 1100, :boardroom),
    meeting(3, oak, 900, 1200, :theatre),
  ])
  expect shades(day, great_hall) == [
    Shade { start: at(900), end: at(1200), rooms: [oak, ash] },
    Shade { start: at(1345), end: at(1500), rooms: [oak] },
  ]
  expect shades(day, oak).is_empty() and shades(day, elm).is_empty()
}

// Oak is reset from 09:45 to 10:00, and Ash for the 20 minutes before `start`.
fn overlaps_when_ash_starts_at(start: Int) -> List<Room> {
  day = entries(offices(), [
    meeting(1, oak, 1000, 1100, :cabaret),
    meeting(2, ash, start, 1100, :cabaret),
  ])
  day.flat_map(entry => rooms_reset_with(day, entry))
}

test "a reset that starts in the minute that another ends needs no helper" {
  expect overlaps_when_ash_starts_at(945) == []
  expect overlaps_when_ash_starts_at(950) == [oak, ash]
  expect overlaps_when_ash_starts_at(1015) == [ash, oak]
  expect overlaps_when_ash_starts_at(1020) == []
}
