// The desk's main job from start to end, by the forms alone.
import test_tabs { BrowserTab, css }
import time
import server/scenarios { move_clock }
import ./account { signed_in }
import ./desk { at_desk, groups, scene_start, type_new_delay }
import ./main { play }

// Logs three flights that were due at 22:00 on that date, and promised for 23:00. One left 20
// minutes after that, one 90, and one was canceled.
fn log_past_flights(tab: BrowserTab, date: Str) {
  for (number, left) in [("AA 1", some("23:20")), ("AA 2", some("00:30")), ("AA 3", none)] {
    type_new_delay(tab, number, "22:00", "23:00")
    tab.type("Scheduled for, date", date)
    tab.click("Log the delay")
    if left is some(departure) {
      tab.click("It departed")
      tab.type("Real departure", departure)
      tab.click("Record the departure")
    } else {
      for control in ["It was canceled", "Record the cancellation"] { tab.click(control) }
    }

    tab.click("Live")
  }
}

fn add_traveler(tab: BrowserTab, name: Str, deadline: Str) {
  tab.click("Add a traveler")
  tab.type("Name or booking code", name)
  tab.type("Must leave by", deadline)
  tab.click("Add")
}

test "old flights need only their schedule's date, and then give tonight's travelers their counts"
    with scenarios, test_tabs {
  at_desk(desk => {
    tab = desk.ann.open_tab("/")
    log_past_flights(tab, "2027-02-10")
    type_new_delay(tab, "UA 482", "22:00", "03:30")
    tab.click("Log the delay")
    add_traveler(tab, "Kim", "04:59")
    add_traveler(tab, "Lee", "05:00")
    counts: List<Text> = ["1 h 29 to spare · 1 of 3 in time", "1 h 30 to spare · 2 of 3 in time"]
    expect tab.texts(css(".prospects")) == counts
    tab.click("Calls")
    expect groups(tab) == " | Kim | Lee" and tab.texts(css(".prospects")) == counts
  })
}

// Tomorrow is by the reader's own calendar, which may be a day either side of the one in UTC.
test "README.md's example works at any hour" with scenarios, test_tabs {
  set_time_limit(120s)
  play(() => {
    (later, utc_offset) = (1h * each(0..24), each(-12h, 14h))
    move_clock(later)
    tomorrow = time.date(scene_start() + later + utc_offset + 24h)

    tab = signed_in("admin").open_tab("/")
    for control in ["Reasons", "Start with the usual six", "Live"] { tab.click(control) }
    log_past_flights(tab, "2025-02-10")
    type_new_delay(tab, "UA 482", "22:00", "23:00")
    tab.type("Scheduled for, date", "{tomorrow}")
    tab.click("Log the delay")
    add_traveler(tab, "Kim", "23:45")
    expect tab.texts(css(".prospects")) == ["45 min to spare · 1 of 3 in time"]
    tab.click("Calls")
    expect groups(tab) == " | Kim | "
  })
}
