import ./generated { Site }

test "a hall that's opened and saved again is unchanged" (site: Site) {
  building = site.building()
  for hall in building.halls {
    var expected = copy hall

    // A room with no folding walls has just the one name.
    if hall.parts.size == 1 { expected.parts[0].name = hall.name }
    expect HallDraft.from(hall).finish(building) == expected
  }
}
