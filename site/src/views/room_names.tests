import test_tabs { BrowserTab, css }
import ../rules/building { Building }
import ../rules/helpers { diary_with, long_hall }
import ./steps { in_room, open_diary }

with test_tabs

fn hall_named(before: Str, after: Str = "") -> Building {
  var building = long_hall()
  for i, letter in ["A", "B", "C", "D", "E"] {
    building.halls[0].parts[i].name = "{before}{letter}{after}"
  }

  building
}

// The names differ, so the rows do too if none is cut off.
fn check_rows(tab: BrowserTab, building: Building) {
  names = building.rooms().map(room => building.name(room))
  expect tab.texts(css(".room-name b")) == names and Set.of(names).size == 15
  for name in names {
    label = in_room(name, ".room-name b")
    expect not tab.overflows_horizontally(label)
    (words, row) = (tab.bounding_box(label), tab.bounding_box(in_room(name, ".track")))
    expect row.y <= words.y and words.y + words.height <= row.y + row.height
    expect words.x + words.width <= row.x
  }
}

test "each of a conference hall's 15 rows can be told by its name" {
  set_time_limit(120s)
  building = hall_named("Conference ")
  tab = open_diary(diary_with([], building: building))
  tab.resize(each(1280, 360), 800)
  check_rows(tab, building)
}

test "no room's name is cut on the board or the plan, wherever the longest names differ" {
  set_time_limit(120s)
  building = each(
    hall_named("W".repeat(39)),
    hall_named("", after: "W".repeat(39)),
    hall_named("The Queen's Suite, ", after: ", on the fifth floor"),
  )
  tab = open_diary(diary_with([], building: building))
  tab.resize(each(1280, 360), 800)
  expect not tab.overflows_horizontally(css("html, figcaption b"))
  check_rows(tab, building)
}
