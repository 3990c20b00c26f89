// The night of 6 November 2027, when Chicago's clocks go back from 02:00 CDT to 01:00 CST.
import test_tabs { BrowserTab, css }
import time
import server/scenarios { StoredRow, TestClient, move_clock, stored_rows }
import ../share/airport_time { ClockText, WallTime }
import ./announcements { Announcement, FlightEntry }
import ./desk { Desk, entry, new_desk }
import ./main { play }
import ./travelers

// In UTC, the first 01:00 is 06:00 and the second is 07:00.
fn at_utc(now: Str, scene: fn(Desk, Text)) {
  play(() => {
    move_clock((time.parse("2027-11-07T{now}:00Z") else panic("not a time")) - scene_start())
    desk = new_desk()
    scene(desk, open(desk, entry("UA 482"), "22:00", "23:30"))
  })
}

fn scene_start() -> Moment { time.parse("2027-03-01T09:00:00Z") else panic("not a time") }

fn tonight(shown: ClockText) -> WallTime {
  WallTime {
    date: time.Date { year: 2027, month: 11, day: if shown < "12:00" { 7 } else { 6 } },
    time: shown,
  }
}

fn second(shown: ClockText) -> WallTime { WallTime { ..tonight(shown), is_repeat: true } }

fn heard(desk: Desk, promised: WallTime) -> Announcement {
  Announcement { promised, reason_id: desk.reason("Crew") }
}

fn open(desk: Desk, flight: FlightEntry, scheduled: ClockText, promised: ClockText) -> Text {
  due = FlightEntry { ..flight, scheduled: tonight(scheduled) }
  desk.ann.send(Server.announcements.open(due, heard(desk, tonight(promised)))).delay_id
}

fn screen_of(who: TestClient, id: Str) -> BrowserTab { who.open_tab("/delays/{id}") }

test "a second agent who types a logged 01:20 is added to its step" with scenarios, test_tabs {
  at_utc("07:05", (desk, id) => {
    _ = desk.ann.send(Server.announcements.log(id, heard(desk, second("01:20"))))
    tab = screen_of(desk.bo, id)
    tab.type("New time", "01:20")
    tab.click("Log it")
    expect desk.shown(id).steps.map(it => it.heard_by.join("+")) == ["ann", "ann+bo"]
  })
}

test "a departure at 01:55 isn't saved until the agent says which" with scenarios, test_tabs {
  at_utc("07:57", (desk, id) => {
    _ = desk.ann.send(Server.announcements.log(id, heard(desk, second("01:20"))))
    tab = screen_of(desk.bo, id)
    tab.click("It departed")
    tab.type("Real departure", "01:55")
    tab.click("Record the departure")
    expect desk.shown(id).outcome is none and tab.count(css("dialog")) == 1
  })
}

// ## Every form

// `clicks` open the form, from the screen of a delay that's promised for `promised`. `others` are
// the other fields that it needs.
data Form {
  clicks: List<Text>,
  others: List<(Text, Text)> = [],
  field: Text,
  button: Text,
  promised: ClockText = "00:30",
}

const new_flight: List<(Text, Text)> = [
  ("Flight", "DL 9"),
  ("From", "ORD"),
  ("To", "ATL"),
  ("Stated reason", "Crew (Missing, late or out of hours)"),
]

const forms: List<Form> = [
  Form { clicks: [], field: "New time", button: "Log it" },
  Form { clicks: ["It departed"], field: "Real departure", button: "Record the departure" },
  Form {
    clicks: ["Add a traveler"],
    others: [("Name or booking code", "Lee")],
    field: "Must leave by",
    button: "Add",
  },
  Form { clicks: ["More for Kim", "Edit"], field: "Must leave by", button: "Save" },
  Form {
    clicks: ["More for Kim", "Move to another flight"],
    others: [("Rebooked onto", "UA 482 ORD → SFO, 22:00 on Sat 6 Nov")],
    field: "Must leave by",
    button: "Move",
  },
  Form {
    clicks: ["Steps and corrections", "Correct 00:30⁺¹"],
    field: "Promised time",
    button: "Save",
  },
  Form {
    clicks: ["More", "Correct the flight"],
    field: "Scheduled for",
    button: "Save",
    promised: "03:00",
  },
  Form {
    clicks: ["Live", "Log a delay"],
    others: new_flight + [("Postponed to", "03:00")],
    field: "Scheduled for",
    button: "Log the delay",
  },
  Form {
    clicks: ["Live", "Log a delay"],
    others: new_flight + [("Scheduled for", "22:00")],
    field: "Postponed to",
    button: "Log the delay",
  },
]

fn saved_rows() -> List<StoredRow> { stored_rows("delays") + stored_rows("travelers") }

test "no form saves a time that the clock shows twice until the agent says which"
    with scenarios, test_tabs {
  set_time_limit(5m)
  at_utc("07:57", (desk, _) => {
    form = forms[each(0..forms.size)]
    id = open(desk, entry("WN 5"), "22:00", form.promised)
    desk.ann.send(Server.travelers.add(id, "Kim", "", tonight("04:00")))
    (tab, before) = (screen_of(desk.bo, id), saved_rows())
    for control in form.clicks { tab.click(control) }
    for (field, text) in form.others { tab.type(field, text) }
    tab.type(form.field, "01:40")
    tab.click(form.button)
    expect saved_rows() == before and tab.value(form.field) == "01:40"
  })
}
