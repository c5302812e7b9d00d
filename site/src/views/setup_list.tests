import test_tabs { BrowserTab, css, open_tab }
import ../rules/booking { Booking, Slot }
import ../rules/building { Room }
import ../rules/helpers { diary_with, long_hall, meeting }
import ../rules/sample { fern, great_hall, ivy, library, oak_and_elm }
import ./steps { lines_in, open_diary, propose }

with test_tabs

test "the list goes by when each job starts, and ends by putting the rooms back" {
  set_time_limit(120s)
  tab = open_diary(diary_with([
    meeting(1, fern, 950, 1100, :boardroom),
    Booking {
      ..meeting(2, oak_and_elm, 1000, 1200, :theatre, people: 70),
      equipment: [:screen, :video],
    },
    meeting(3, ivy, 1005, 1100, :classroom),
  ]))
  tab.click("Setup list")
  expect lines_in(tab) == [
    "09:40 10:00 Oak + Elm Open the Oak–Elm wall Change Elm from classroom to theatre "
      + "Check the equipment: screen, video link Needs a helper: overlaps the reset of Ivy. "
      + "Meeting 2 Theatre for 70, until 12:00",
    "09:50 09:50 Fern Nothing to move Meeting 1 Boardroom for 6, until 11:00",
    "09:55 10:05 Ivy Change Ivy from U-shape to classroom "
      + "Needs a helper: overlaps the reset of Oak + Elm. Meeting 3 Classroom for 6, until 11:00",
    "11:00 Morning Garden Suite Change Ivy from classroom to U-shape Putting back",
    "12:00 Morning Great Hall Close the Oak–Elm wall Change Elm from theatre to classroom Putting back",
  ]
  tab.click("Next day")
  expect tab.is_visible("Nothing is booked on this day, so there's nothing to set up.")
}

test "a five-part hall's walls are each named, and it's put back after its last booking" {
  set_time_limit(120s)
  day = [
    meeting(1, Room { hall: 1, first: 2, last: 4 }, 900, 1000, :boardroom),
    meeting(2, Room { hall: 1, first: 1, last: 3 }, 1100, 1200, :boardroom),
  ]
  tab = open_diary(diary_with(day, building: long_hall()))
  tab.click("Setup list")
  expect lines_in(tab) == [
    "08:35 09:00 Ash + Fern + Ivy Open the Ash–Fern wall Open the Fern–Ivy wall "
      + "Change Ivy from U-shape to boardroom Meeting 1 Boardroom for 6, until 10:00",
    "10:30 11:00 Elm + Ash + Fern Open the Elm–Ash wall Close the Fern–Ivy wall "
      + "Change Elm from classroom to boardroom Meeting 2 Boardroom for 6, until 12:00",
    "12:00 Morning Long Hall Close the Elm–Ash wall Close the Ash–Fern wall "
      + "Change Elm from boardroom to classroom Change Ivy from boardroom to U-shape Putting back",
  ]
}

test "the caretaker isn't sent to put a hall back just before another room's reset" {
  tab = open_diary(diary_with([
    meeting(1, great_hall, 1000, 1200, :cabaret),
    meeting(2, fern, 1230, 1300, :cabaret),
  ]))
  tab.click("Setup list")

  // Putting the Great Hall back takes 70 minutes, and Fern's reset is from 12:10 to 12:30.
  expect tab.texts(css(".setup-list tbody b")).join(" ")
    == "08:45 Great Hall 12:10 Fern 12:30 Great Hall 13:00 Garden Suite"
}

test "removing a booking changes the jobs for the one after it" {
  set_time_limit(120s)
  tab = open_tab("/")
  tab.click("Induction, 11:00–12:30")
  tab.click("Remove")
  tab.click("Setup list")
  expect lines_in(tab).filter(line => line.contains("Design workshop")) == [
    "13:00 13:30 Oak + Elm Change Oak from theatre to cabaret Change Elm from theatre to cabaret "
      + "Check the equipment: whiteboard Design workshop Cabaret for 48, until 15:30",
  ]
}

test "a printout from either screen has every saved booking of a long day, and no draft" {
  set_time_limit(120s)
  tab = open_diary(diary_with(List.filled_by(56, i => {
    slot = Slot { room: library, start: 420 + i * 15, end: 435 + i * 15 }
    Booking { id: i, title: "Interview", slot, people: 2, layout: :boardroom }
  })))

  propose(tab, "Chess", "Fern", "10:00", "11:00", 2, "Boardroom")
  for screen in ["Board", "Setup list"] {
    tab.click(screen)
    tab.set_printing(true)
    expect lines_in(tab).size == 56 and tab.texts(css(".board, button")).is_empty()
    tab.set_printing(false)
  }
}

// Print takes the page as it finds it, so no line may wait to be scrolled to or measured.
test "however long the list is, all of it is in the page on every screen" {
  set_time_limit(120s)
  count = each(1, 83, 84, 420)
  talks = List.filled_by(count, i => {
    (room, start) = (Room { hall: 1, first: i % 5, last: i % 5 }, 420 + i / 5 * 10)
    layout = long_hall().halls[0].parts[i % 5].usual
    Booking { id: i, title: "Talk", slot: Slot { room, start, end: start + 10 }, people: 2, layout }
  })

  tab = open_diary(diary_with(talks, building: long_hall()))
  for screen in ["Board", "Setup list", "Rooms"] {
    tab.click(screen)
    expect tab.count(css(".setup-list tbody tr:has(b)")) == count
  }
}

test "a long word in a title doesn't push the list off the paper" {
  title = "meet/" + "0123456789".repeat(7)
  tab = open_diary(diary_with([Booking { ..meeting(1, fern, 1000, 1100, :cabaret), title }]))
  tab.resize(718, 1000)
  tab.set_printing(true)
  expect not tab.overflows_horizontally(css("html"))
}

test "the list fits the paper when all that's typed is one word, as long as the forms allow" {
  var building = long_hall()
  building.halls[0].name = "H".repeat(40)
  for edit part in building.halls[0].parts { part.name = part.name.pad_end(40, fill: 'W') }
  booking = Booking { ..meeting(1, oak_and_elm, 1000, 1100, :cabaret), title: "W".repeat(80) }
  tab = open_diary(diary_with([booking], building: building))
  tab.click(each("Board", "Setup list"))
  tab.resize(718, 1000)
  tab.set_printing(true)
  expect not tab.overflows_horizontally(css("html"))
  expect tab.bounding_boxes(css(".setup-list li")).all(job => job.width > 180.0)
}
