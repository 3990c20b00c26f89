// The night of 6 November 2027, when Chicago's clocks go back from 02:00 CDT to 01:00 CST.
import test_tabs { BrowserTab, css }
import time
import server/scenarios { TestClient, move_clock }
import ../share/airport_time { ClockText, WallTime }
import ./announcements { Announcement, FlightEntry }
import ./desk { Desk, entry, new_desk }
import ./main { play }

// In UTC, the first 01:00 is 06:00 and the second is 07:00.
fn at_utc(now: Str, scene: fn(Desk, Text)) {
  play(() => {
    move_clock((time.parse("2027-11-07T{now}:00Z") else panic("not a time")) - scene_start())
    desk = new_desk()
    scene(desk, open(desk, entry("UA 482"), "22:00", "23:30"))
  })
}

fn scene_start() -> Moment { time.parse("2027-03-01T09:00:00Z") else panic("not a time") }

fn tonight(shown: ClockText) -> WallTime {
  WallTime {
    date: time.Date { year: 2027, month: 11, day: if shown < "12:00" { 7 } else { 6 } },
    time: shown,
  }
}

fn second(shown: ClockText) -> WallTime { WallTime { ..tonight(shown), is_repeat: true } }

fn heard(desk: Desk, promised: WallTime) -> Announcement {
  Announcement { promised, reason_id: desk.reason("Crew") }
}

fn open(desk: Desk, flight: FlightEntry, scheduled: ClockText, promised: ClockText) -> Text {
  due = FlightEntry { ..flight, scheduled: tonight(scheduled) }
  desk.ann.send(Server.announcements.open(due, heard(desk, tonight(promised)))).delay_id
}

fn screen_of(who: TestClient, id: Str) -> BrowserTab { who.open_tab("/delays/{id}") }

test "a second agent who types a logged 01:20 is added to its step" with scenarios, test_tabs {
  at_utc("07:05", (desk, id) => {
    _ = desk.ann.send(Server.announcements.log(id, heard(desk, second("01:20"))))
    tab = screen_of(desk.bo, id)
    tab.type("New time", "01:20")
    tab.click("Log it")
    expect desk.shown(id).steps.map(it => it.heard_by.join("+")) == ["ann", "ann+bo"]
  })
}

test "a departure at 01:55 isn't saved until the agent says which" with scenarios, test_tabs {
  at_utc("07:57", (desk, id) => {
    _ = desk.ann.send(Server.announcements.log(id, heard(desk, second("01:20"))))
    tab = screen_of(desk.bo, id)
    tab.click("It departed")
    tab.type("Real departure", "01:55")
    tab.click("Record the departure")
    expect desk.shown(id).outcome is none and tab.count(css("dialog")) == 1
  })
}
