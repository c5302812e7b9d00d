import test_tabs { BrowserTab, css, open_blank_tab, open_tab, role }
import ./steps { blocks, drawn_times, in_room, propose, pull, resets }

with test_tabs

test "each booking is drawn at its time, after its resetting" {
  tab = open_tab("/")
  expect tab.texts(in_room("Great Hall", ".block"))
    == ["All-hands 120 · Theatre", "Awards dinner 72 · Cabaret"]
  expect drawn_times(tab, "Great Hall", ".block") == [(900, 1030), (1800, 2030)]
  expect drawn_times(tab, "Great Hall", ".reset") == [(820, 900), (1730, 1800)]
  expect resets(tab, "Oak + Elm") == ["45"] and resets(tab, "Library") == []
  expect tab.texts(in_room("Oak + Elm", ".room-name small")) == ["up to 90"]
}

test "a room is shaded while another has any of its floor, resetting included" {
  tab = open_tab("/")
  expect tab.texts(in_room("Great Hall", ".shade")) == ["Oak, Ash, Oak + Elm in use"]
  expect drawn_times(tab, "Great Hall", ".shade") == [(1035, 1530)]
  expect drawn_times(tab, "Elm", ".shade") == [(820, 1030), (1245, 1530), (1730, 2030)]
  expect drawn_times(tab, "Ash", ".shade") == [(820, 1030), (1730, 2030)]
  expect tab.count(in_room("Library", ".shade")) == 0
}

test "each day has its own bookings, and only today has a line for the time" {
  tab = open_tab("/")
  tab.click("Next day")
  expect tab.value("Day shown") == "2027-03-02" and tab.is_visible("Tue")
  expect tab.count(css(".block")) == 0 and tab.count(css(".now")) == 0
  tab.click("Today")
  expect blocks(tab, "Oak") == ["Induction"] and tab.count(css(".now")) == 1
}

test "today is the reader's own" {
  tab = open_blank_tab()
  tab.set_time_zone("Pacific/Honolulu")
  tab.visit("/")
  expect tab.value("Day shown") == "2027-02-28"
}

test "a draft that won't fit doesn't shade other rows or change their resetting" {
  set_time_limit(120s)
  tab = open_tab("/")
  propose(tab, "Gala", "Great Hall", "10:30", "11:00", 60, "Cabaret")
  expect drawn_times(tab, "Great Hall", ".block.refused") == [(1030, 1100)]
  expect resets(tab, "Oak") == ["25"] and resets(tab, "Ash") == ["25"]
  expect drawn_times(tab, "Elm", ".shade") == [(820, 1030), (1245, 1530), (1730, 2030)]
}

fn all_but_the_draft(tab: BrowserTab) -> (List<Text>, List<(F64, F64)>) {
  drawn = css(".track > :not(.refused)")
  (tab.texts(drawn), tab.bounding_boxes(drawn).map(box => (box.x, box.width)))
}

type Attempt = typed | edited | drawn | dragged

test "however a draft comes to be refused, it's drawn over the day as that's saved" {
  set_time_limit(120s)
  tab = open_tab("/")
  saved_day = all_but_the_draft(tab)
  match each(Attempt.all) {
    :typed => propose(tab, "Crowd", "Fern", "18:00", "19:00", 99, "Cabaret")
    :edited => {
      tab.click("Design workshop, 13:30–15:30")
      tab.click(role(:radio, "Boardroom"))
    }
    :drawn => pull(tab, "Elm + Ash", 1100, "Elm + Ash", 1700)
    :dragged => pull(tab, "Oak + Elm", 1430, "Garden Suite", 1630)
  }

  expect tab.count(css(".block.refused")) == 1
  expect all_but_the_draft(tab) == saved_day
}
