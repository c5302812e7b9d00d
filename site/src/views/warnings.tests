import test_tabs { BrowserTab, css, open_tab, role, wait }
import ../rules/helpers { diary_with, meeting }
import ../rules/sample { oak }
import ./steps { blocks, check_sending, check_told, drag, open_diary, propose, remove }

with test_tabs

fn late(title: Str, time: Str) -> Text {
  "The resetting for “{title}” should have begun at {time}."
}

fn reset_in(title: Str, minutes: Int, was: Int) -> Text {
  "“{title}” now takes {minutes} min to reset, not {was}."
}

// What the sample day's message says once the All-hands no longer opens the Great Hall first.
fn without_all_hands() -> Text {
  [
    reset_in("Induction", 15, 25),
    reset_in("Budget review", 0, 25),
    reset_in("Design workshop", 50, 45),
  ].join(" ")
}

const not_made =
  "The list now takes the old setup for “All-hands”, in Great Hall from 08:20, as not made."

test "a setup that it's too late to make is warned of, and still saved" {
  set_time_limit(120s)
  tab = open_diary(diary_with([]))
  propose(tab, "Briefing", "Great Hall", "09:30", "10:30", 100, "Theatre")
  check_sending(tab, "Book", "“Briefing” has Great Hall 09:30–10:30.", [late("Briefing", "08:50")])
  expect blocks(tab, "Great Hall") == ["Briefing"]
  wait(20s)
  tab.click("Briefing, 09:30–10:30")
  tab.type("Title", "Town hall")
  check_sending(tab, "Save", "“Town hall” has Great Hall 09:30–10:30.", [])
}

test "a new booking is warned of just if it's unfinished today, and its resetting is overdue" {
  set_time_limit(120s)
  (date, from, until, overdue) = each(
    ("2027-03-01", "09:35", "10:30", some("08:55")),
    ("2027-03-01", "09:40", "10:30", none),
    ("2027-03-01", "09:45", "10:30", none),
    ("2027-03-01", "08:00", "09:05", some("07:20")),
    ("2027-03-01", "08:00", "09:00", none),
    ("2027-03-02", "09:30", "10:30", none),
    ("2027-02-28", "09:30", "10:30", none),
  )
  tab = open_diary(diary_with([]))
  tab.type("Day shown", date)
  propose(tab, "Briefing", "Great Hall", from, until, 100, "Theatre")
  warnings = [overdue].filter_map(it => it.map(time => late("Briefing", time)))
  check_sending(tab, "Book", "“Briefing” has Great Hall {from}–{until}.", warnings)
}

type Edit = title | head_count | end | start | layout | room | day

test "a booking that's set out is warned of just if an edit changes what should have been done" {
  set_time_limit(120s)
  tab = open_tab("/")
  tab.click("All-hands, 09:00–10:30")
  var news = "", warnings = List<Text>()
  match each(Edit.all) {
    :title => tab.type("Title", "Town hall")
    :head_count => tab.type("Head count", "70")
    :end => tab.type("Until", "10:00")
    :start => {
      tab.type("From", "09:05")
      news = "“All-hands” has Great Hall 09:05–10:35."
      warnings = [late("All-hands", "08:25")]
    }
    :layout => {
      tab.type("Head count", "50")
      tab.click(role(:radio, "Classroom"))
      news = "“All-hands” has Great Hall 09:00–10:30. {reset_in("Induction", 10, 25)} "
        + reset_in("Budget review", 20, 25)
        + " "
        + reset_in("Design workshop", 50, 45)
      warnings = [late("All-hands", "08:15"), not_made]
    }
    :room => {
      tab.type("Head count", "50")
      tab.type("Room", "Oak")
      news = "“All-hands” has Oak 09:00–10:30. {without_all_hands()}"
      warnings = [not_made]
    }
    :day => {
      tab.type("Date", "2027-03-02")
      news = "“All-hands” has Great Hall 09:00–10:30."
      warnings = [not_made]
    }
  }

  check_sending(tab, "Save", news, warnings)
}

test "putting off a booking that's set out is warned of, if another's jobs change" {
  set_time_limit(120s)
  tab = open_tab("/")
  remove(tab, "Awards dinner, 18:00–20:30")
  news = "“All-hands” has Great Hall 18:00–19:30. {without_all_hands()}"
  if each(true, false) {
    tab.click("All-hands, 09:00–10:30")
    tab.type("From", "18:00")
    tab.type("Until", "19:30")
    check_sending(tab, "Save", news, [not_made])
  } else {
    drag(tab, "Great Hall", 930, "Great Hall", 1830)
    check_told(tab, news, [not_made])
  }

  expect tab.is_visible("All-hands, 18:00–19:30")
}

test "a booking that's set out can be put off without a warning, until it passes another" {
  set_time_limit(120s)
  tab = open_diary(
    diary_with([meeting(1, oak, 920, 1000, :cabaret), meeting(2, oak, 1100, 1200, :theatre)]),
    time: 920,
  )
  tab.click("Meeting 1, 09:20–10:00")
  (from, passes) = each(("15:00", true), ("09:45", false))
  tab.type("From", from)
  old_setup: Text =
    "The list now takes the old setup for “Meeting 1”, in Oak from 09:05, as not made."
  news = "“Meeting 1” has Oak 15:00–15:40. {reset_in("Meeting 2", 0, 10)}"
  check_sending(tab, "Save", news, [old_setup].filter(_ => passes))
}

type Cause = removal | move_away | new_layout | drag_away

test "a booking is warned of when a change to another gives it overdue resetting" {
  set_time_limit(120s)
  tab = open_diary(diary_with([
    meeting(1, oak, 730, 830, :cabaret),
    meeting(2, oak, 910, 1000, :cabaret),
  ]))
  (slower, overdue) = (reset_in("Meeting 2", 15, 0), late("Meeting 2", "08:55"))
  old_setup = "The list now takes the old setup for “Meeting 1”, in Oak from 07:15, as not made."
  match each(Cause.all) {
    :removal => {
      remove(tab, "Meeting 1, 07:30–08:30")
      tab.click("No, just remove it")
      check_told(tab, "Removed “Meeting 1”. {slower}", [overdue])
    }
    :move_away => {
      tab.click("Meeting 1, 07:30–08:30")
      tab.type("Date", "2027-03-02")
      check_sending(tab, "Save", "“Meeting 1” has Oak 07:30–08:30.", [overdue, old_setup])
    }
    :new_layout => {
      tab.click("Meeting 1, 07:30–08:30")
      tab.click(role(:radio, "Theatre"))
      check_sending(tab, "Save", "“Meeting 1” has Oak 07:30–08:30. {slower}", [overdue, old_setup])
    }
    :drag_away => {
      drag(tab, "Oak", 800, "Fern", 800)
      check_told(tab, "“Meeting 1” has Fern 07:30–08:30. {slower}", [overdue, old_setup])
    }
  }
}

test "a hall's form warns if a new usual layout makes a resetting overdue" {
  set_time_limit(120s)
  tab = open_tab("/")
  wait(20m)
  tab.click(role(:tab, "Rooms"))
  tab.click("Edit Garden Suite")
  is_slow = each(true, false)
  tab.type(css("[aria-label='Part 1'] select"), if is_slow { "Theatre" } else { "U-shape" })
  check_sending(tab, "Save", "", if is_slow { [late("Client call", "09:15")] } else { [] })
}
