import ./generated { Request, Site }

test "a booking that's opened and saved again is unchanged" (
  site: Site,
  request: Request,
  kind: Kind,
) {
  booking = Booking { ..site.booking(request), kind }
  expect Draft.from(booking).booking() == booking
}
