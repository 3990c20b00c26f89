// The night of 6 November 2027, when Chicago's clocks go back from 02:00 CDT to 01:00 CST.
import test_tabs { BrowserTab, css }
import time
import server/scenarios { StoredRow, stored_rows, wait }
import ../share/airport_time { ClockText, Showing, WallTime }
import ../share/airports { FlightNumber }
import ./announcements { Announcement }
import ./desk {
  Desk, at_desk_on, crew_option, deeds, entry, groups, named, pick, race, screen_of, type_new_delay,
}
import ./entries { FlightEntry }
import ./travelers

// `utc` is the time now, by which the first 01:00 is 06:00 and the second is 07:00. The scene gets
// UA 482's delay, which is promised for 23:30.
fn as_the_clocks_go_back(utc: Str, scene: fn(Desk, Text)) {
  at_desk_on("2027-11-07T{utc}", desk => {
    id = desk.open(due_tonight("UA 482"), [tonight("23:30")])
    scene(desk, id)
  })
}

fn due_tonight(number: FlightNumber) -> FlightEntry {
  FlightEntry { ..entry(number), scheduled: tonight("22:00") }
}

fn tonight(shown: ClockText) -> WallTime {
  WallTime {
    date: time.Date { year: 2027, month: 11, day: if shown < "12:00" { 7 } else { 6 } },
    time: shown,
  }
}

fn first(shown: ClockText) -> WallTime { WallTime { ..tonight(shown), which: :first } }
fn second(shown: ClockText) -> WallTime { WallTime { ..tonight(shown), which: :second } }

fn heard(desk: Desk, promised: WallTime) -> Announcement {
  Announcement { promised, reason_id: desk.reason("Crew") }
}

// The answers that are chosen, as "first" or "second".
fn chosen(tab: BrowserTab) -> List<Text> {
  expect tab.count(css("input[type=radio][value=first], input[type=radio][value=second]")) == 2
  ["first", "second"]
    .filter(it => tab.is_checked(css("input[type=radio][value={it}]")))
    .map(it => Text(it))
}

test "a second agent who types a logged 01:20 is added to its step" with scenarios, test_tabs {
  as_the_clocks_go_back("07:05", (desk, id) => {
    _ = desk.ann.send(Server.announcements.log(id, heard(desk, second("01:20"))))
    tab = screen_of(desk.bo, id)
    tab.type("New time", "01:20")
    tab.click("Log it")
    expect desk.shown(id).steps.map(it => it.heard_by.join("+")) == ["ann", "ann+bo"]
  })
}

test "a departure at 01:55 isn't saved until the agent says which" with scenarios, test_tabs {
  as_the_clocks_go_back("07:57", (desk, id) => {
    _ = desk.ann.send(Server.announcements.log(id, heard(desk, second("01:20"))))
    tab = screen_of(desk.bo, id)
    tab.click("It departed")
    tab.type("Real departure", "01:55")
    tab.click("Record the departure")
    expect desk.shown(id).outcome is none and tab.count(css("dialog")) == 1
  })
}

// ## Every form

// `clicks` open the form, from the screen of a delay that's promised for `promised`. `others` are
// the other fields that it needs.
data Form {
  clicks: List<Text>,
  others: List<(Text, Text)> = [],
  field: Text,
  button: Text,
  promised: ClockText = "00:30",
}

const new_flight: List<(Text, Text)> = [
  ("Flight", "DL 9"),
  ("From", "ORD"),
  ("To", "ATL"),
  ("Stated reason", crew_option),
]

const forms: List<Form> = [
  Form { clicks: [], field: "New time", button: "Log it" },
  Form { clicks: ["It departed"], field: "Real departure", button: "Record the departure" },
  Form {
    clicks: ["Add a traveler"],
    others: [("Name or booking code", "Lee")],
    field: "Must leave by",
    button: "Add",
  },
  Form { clicks: ["More for Kim", "Edit"], field: "Must leave by", button: "Save" },
  Form {
    clicks: ["More for Kim", "Move to another flight"],
    others: [("Rebooked onto", "UA 482 ORD → SFO, 22:00 on Sat 6 Nov")],
    field: "Must leave by",
    button: "Move",
  },
  Form {
    clicks: ["Steps and corrections", "Correct 00:30⁺¹"],
    field: "Promised time",
    button: "Save",
  },
  Form {
    clicks: ["More", "Correct the flight"],
    field: "Scheduled for",
    button: "Save",
    promised: "03:00",
  },
  Form {
    clicks: ["Live", "Log a delay"],
    others: new_flight + [("Postponed to", "03:00")],
    field: "Scheduled for",
    button: "Log the delay",
  },
  Form {
    clicks: ["Live", "Log a delay"],
    others: new_flight + [("Scheduled for", "22:00")],
    field: "Postponed to",
    button: "Log the delay",
  },
]

const refusal = "Say whether that's the first or the second."

fn saved_rows() -> List<StoredRow> { stored_rows("delays") + stored_rows("travelers") }

test "no form saves a time that the clock shows twice until the agent says which"
    with scenarios, test_tabs {
  set_time_limit(5m)
  as_the_clocks_go_back("07:57", (desk, _) => {
    form = forms[each(0..forms.size)]
    id = desk.open(due_tonight("WN 5"), [tonight(form.promised)])
    desk.ann.send(Server.travelers.add(id, "Kim", "", tonight("04:00")))
    (tab, before) = (screen_of(desk.bo, id), saved_rows())
    for control in form.clicks { tab.click(control) }
    for (field, text) in form.others { tab.type(field, text) }
    tab.type(form.field, "01:40")
    tab.click(form.button)
    expect saved_rows() == before and tab.value(form.field) == "01:40"
    expect tab.is_visible(refusal) and chosen(tab) == []

    // An answer is for the time that it was given about.
    tab.click("The second, 01:40 CST")
    tab.type(form.field, "01:45")
    tab.click(form.button)
    expect saved_rows() == before and chosen(tab) == []

    (answer, minute) =
      each(("The first, 01:45 CDT", 30_426_165), ("The second, 01:45 CST", 30_426_225))
    tab.click(answer)
    expect not tab.is_visible(refusal)
    tab.click(form.button)
    expect saved_rows().count(row => row.value.contains("{minute}")) == 1
  })
}

// ## Promises

fn staircase(tab: BrowserTab) -> List<Text> { tab.texts(css(".staircase .clock")) }

// Types a promise for UA 482, on its screen or in "Log a delay". Returns the button that saves it.
fn type_promise(tab: BrowserTab, promised: Str, is_on_its_screen: Bool) -> Text {
  if is_on_its_screen {
    tab.type("New time", promised)
    return "Log it"
  }

  tab.click("Live")
  type_new_delay(tab, "ua482", "22:00", promised, to: "ATL")
  "Log the delay"
}

test "the first agent says which 01:20 it is, and the second needn't" with scenarios, test_tabs {
  as_the_clocks_go_back("07:05", (desk, id) => {
    (ann, bo) = (screen_of(desk.ann, id), screen_of(desk.bo, id))
    ann.type("New time", "01:20")
    ann.click("Log it")
    expect desk.steps(id) == ["23:30 Crew ann"] and ann.value("New time") == "01:20"
    for control in ["The second, 01:20 CST", "Log it"] { ann.click(control) }
    expect staircase(ann) == ["22:00", "23:30", "01:20 CST⁺¹"] and ann.is_visible("Due in 15 min")
    expect ann.is_visible("ann logged 01:20 CST⁺¹ for Crew")

    // Her answer isn't kept for the next time.
    ann.type("New time", "01:50")
    expect chosen(ann) == []

    wait(2s)
    bo.click(type_promise(bo, "01:20", each(true, false)))
    expect desk.steps(id) == ["23:30 Crew ann", "01:20 CST⁺¹ Crew ann+bo"]
  })
}

test "a postponement from one 01:20 to the other is a step, and the next agent starts on the later"
    with scenarios, test_tabs {
  as_the_clocks_go_back("06:05", (desk, id) => {
    (ann, is_on_its_screen) = (screen_of(desk.ann, id), each(true, false))
    ann.type("New time", "01:20")
    for control in ["The first, 01:20 CDT", "Log it"] { ann.click(control) }

    bo = screen_of(desk.bo, id)
    button = type_promise(bo, "01:20", is_on_its_screen)
    expect chosen(bo) == ["first"]
    for control in ["The second, 01:20 CST", button] { bo.click(control) }
    expect staircase(bo) == ["22:00", "23:30", "01:20 CDT⁺¹", "01:20 CST⁺¹"]

    wait(2s)
    ann.click(type_promise(ann, "01:20", is_on_its_screen))
    expect desk.steps(id) == ["23:30 Crew ann", "01:20 CDT⁺¹ Crew ann", "01:20 CST⁺¹ Crew bo+ann"]
  })
}

test "two agents who save one 01:20 at once create one step, if they answer alike" with scenarios {
  set_time_limit(120s)
  as_the_clocks_go_back("06:05", (desk, id) => {
    answer = each(Showing.first, Showing.second)
    (ann, bo) = race(
      () => desk.ann.post_call(Server.announcements.log(id, heard(desk, first("01:20")), true)),
      () => desk.bo.post_call(Server.announcements.log(id, heard(desk, WallTime {
        ..tonight("01:20"),
        which: answer,
      }))),
    )

    expect ann.status() == 200 and bo.status() == 200
    expect desk.steps(id).size == if answer is :first { 2 } else { 3 }
  })
}

test "a step's form keeps its hour, can change it, and starts on a step that it's retyped as"
    with scenarios, test_tabs {
  as_the_clocks_go_back("07:05", (desk, id) => {
    _ = desk.ann.send(Server.announcements.log(id, heard(desk, first("01:20"))))
    _ = desk.bo.send(Server.announcements.log(id, heard(desk, second("01:50"))))
    tab = screen_of(desk.bo, id)
    for control in ["Steps and corrections", "Correct 01:20 CDT⁺¹"] { tab.click(control) }
    tab.type("Reason", "Weather")
    tab.click("Save")
    expect desk.steps(id)[1] == "01:20 CDT⁺¹ Weather ann"
    for control in ["Correct 01:20 CDT⁺¹", "The second, 01:20 CST", "Save"] { tab.click(control) }
    expect desk.steps(id)[1] == "01:20 CST⁺¹ Weather ann"

    tab.click("Correct 01:50 CST⁺¹")
    tab.type("Promised time", "01:20")
    expect chosen(tab) == ["second"]
    tab.click("Save")
    expect desk.steps(id) == ["23:30 Crew ann", "01:20 CST⁺¹ Weather ann+bo"]
  })
}

// ## Deadlines and schedules

test "a traveler whose flight left at the second 01:55 has missed the second 01:30"
    with scenarios, test_tabs {
  set_time_limit(120s)
  as_the_clocks_go_back("07:57", (desk, id) => {
    _ = desk.ann.send(Server.announcements.log(id, heard(desk, second("01:20"))))
    tab = screen_of(desk.ann, id)
    for (name, deadline) in [("Kim", "01:30"), ("Lee", "00:59"), ("Max", "02:00")] {
      tab.click("Add a traveler")
      tab.type("Name or booking code", name)
      tab.type("Must leave by", deadline)
      if name == "Kim" { tab.click("The second, 01:30 CST") }
      expect name == "Kim" or tab.count(css("input[type=radio]")) == 0
      tab.click("Add")
    }

    pick(tab, "Kim", "Edit")
    tab.type("What's at stake", "A wedding")
    tab.click("Save")
    expect tab.texts(css(".traveler small"))
      == ["Must leave by 00:59⁺¹", "Must leave by 01:30 CST⁺¹ · A wedding", "Must leave by 02:00⁺¹"]

    tab.click("It departed")
    tab.type("Real departure", "01:55")
    for control in ["The second, 01:55 CST", "Record the departure"] { tab.click(control) }
    expect tab.is_visible("Departed at 01:55 CST⁺¹, 4 h 55 late, after 2 postponements.")
    tab.visit("/calls")
    expect groups(tab) == "Lee Kim |  | " and tab.texts(css(".progress"))[1] == "Left at 01:55 CST"
    expect tab.texts(css(".prospects"))[1] == "Missed the deadline"
  })
}

test "a deadline's hour is on every screen, and can be changed by itself"
    with scenarios, test_tabs {
  as_the_clocks_go_back("07:05", (desk, id) => {
    _ = desk.ann.send(Server.announcements.log(id, heard(desk, second("01:20"))))
    desk.ann.send(Server.travelers.add(id, "Kim", "", second("01:30")))
    tab = screen_of(desk.ann, id)
    expect tab.is_visible("Must leave by 01:30 CST⁺¹")
    tab.click("Calls")
    expect tab.texts(css(".calls .clock, .progress")) == ["Promised for 01:20 CST", "01:30 CST"]

    pick(tab, "Kim", "Edit")
    for control in ["The first, 01:30 CDT", "Save"] { tab.click(control) }
    expect groups(tab) == "Kim |  | " and tab.texts(css(".calls .clock")) == ["01:30 CDT"]
    expect deeds(desk, named(desk, id, "Kim").id).last()
      == "ann changed the deadline, which was 01:30 CST on Sun 7 Nov"
  })
}

test "a schedule is asked about by whoever types it, and not again when the rest is corrected"
    with scenarios, test_tabs {
  as_the_clocks_go_back("07:05", (desk, _) => {
    flight = FlightEntry { ..entry("DL 9"), scheduled: second("01:10") }
    id = desk.open(flight, [tonight("03:00")])
    tab = screen_of(desk.bo, id)
    for control in ["More", "Correct the flight"] { tab.click(control) }
    tab.type("From", "JFK")
    tab.click("Save")
    expect tab.has_text(css("hgroup"), "Scheduled for 01:10 EST on Sun 7 Nov 2027.")

    for control in ["Live", "Log a delay"] { tab.click(control) }
    for (field, text) in [("Flight", "DL 9"), ("From", "JFK"), ("Scheduled for", "01:10")] {
      tab.type(field, text)
    }

    expect chosen(tab) == []
  })
}

// Phoenix's clocks never change.
test "times that aren't retyped go to a clock that repeats them as its first, and open forms stay"
    with scenarios, test_tabs {
  as_the_clocks_go_back("07:05", (desk, _) => {
    flight = FlightEntry { ..entry("WN 5"), origin: "PHX", scheduled: tonight("01:10") }
    id = desk.open(flight, [tonight("01:40")])
    (ann, bo) = (screen_of(desk.ann, id), screen_of(desk.bo, id))
    for control in ["Steps and corrections", "Correct 01:40"] { ann.click(control) }
    for control in ["More", "Correct the flight"] { bo.click(control) }
    bo.type("From", "ORD")
    expect chosen(bo) == ["first"]
    bo.click("Save")
    expect staircase(bo) == ["01:10 CDT", "01:40 CDT"]
    wait(2s)
    expect ann.value("Promised time") == "01:40" and chosen(ann) == ["first"]
  })
}
