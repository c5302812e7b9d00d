import ./generated { Request, Site }

test "a booking that's opened and saved again is unchanged" (
  site: Site,
  request: Request,
  leftover: Leftover?,
  series: Int?,
) {
  booking = Booking { ..site.booking(request), leftover, series }
  expect Draft.from(booking).booking(series) == booking
}
