import ./generated { Request, Site }

test "a booking that's opened and saved again is unchanged" (site: Site, request: Request) {
  expect Draft.from(site.booking(request)).booking() == site.booking(request)
}
