import test_tabs { BrowserTab, css }
import server/scenarios { stored_rows, wait }
import ../share/airport_time { ClockText }
import ./announcements
import ./desk { Desk, at, at_desk, correct, deletion, race, screen_of }
import ./travelers

test "a corrected step moves to its place, or joins the one with that time"
    with scenarios, test_tabs {
  at_desk(desk => {
    id = desk.delay("UA 482", ["22:45", "00:10"])
    _ = desk.bo.send(Server.announcements.log(id, desk.heard("22:50"), true))
    tab = desk.bo.open_tab("/delays/{id}")
    tab.click("Steps and corrections")
    tab.click("Correct 00:10⁺¹")
    tab.type("Promised time", "2350")
    tab.type("Reason", "Weather")
    tab.click("Save")
    tab.click("Correct 22:50")
    tab.type("Promised time", "2245")
    tab.click("Save")
    expect desk.steps(id) == ["22:45 Crew ann+bo", "23:50 Weather ann"]
    expect tab.texts(css(".steps p")) == ["Heard by ann, bo", "Heard by ann"]
    expect tab.is_visible("bo corrected 00:10⁺¹ for Crew to 23:50 for Weather")

    tab.click("Remove 22:45")
    tab.click("Remove")
    expect desk.steps(id) == ["23:50 Weather ann"] and not tab.is_visible("Remove 23:50")
    left = desk.shown(id)
    expect desk.bo.send(
      Server.corrections.remove_step(Seen.of(left), left.steps[0].promised)
    ) fails e and e.message.contains("only step")
  })
}

test "a step's corrected date stays when its time is typed next" with scenarios, test_tabs {
  at_desk(desk => {
    id = desk.delay("UA 482", ["22:30"])
    tab = desk.bo.open_tab("/delays/{id}")
    tab.click("Steps and corrections")
    tab.click("Correct 22:30")
    tab.type("Promised time, date", "2027-03-01")
    tab.type("Promised time", "2300")
    tab.click("Save")
    expect desk.steps(id) == ["23:00⁺¹ Crew ann"]
  })
}

test "a new time is dated from the latest promise, and a corrected one from its own step"
    with scenarios, test_tabs {
  at_desk(desk => {
    tab = screen_of(desk.ann, desk.delay("UA 482", ["22:30", "09:00"]))
    tab.type("New time", "23:15")
    expect tab.value("New time, date") == "2027-03-01"
    for control in ["Steps and corrections", "Correct 22:30"] { tab.click(control) }
    for (typed, date) in [
      ("23:15", "2027-02-28"), ("10:29", "2027-03-01"), ("10:30", "2027-02-28"),
    ] {
      tab.type("Promised time", typed)
      expect tab.value("Promised time, date") == date
    }
  })
}

test "a corrected step doesn't take the date of another that reads the same"
    with scenarios, test_tabs {
  at_desk(desk => {
    tab = screen_of(desk.ann, desk.delay("UA 482", ["22:30", "11:00"]))
    for control in ["Steps and corrections", "Correct 22:30"] { tab.click(control) }
    tab.type("Promised time", "11:00")
    expect tab.value("Promised time, date") == "2027-02-28"
  })
}

test "every form keeps a typed date, whether the time comes before it or after"
    with scenarios, test_tabs {
  set_time_limit(120s)
  at_desk(desk => {
    tab = desk.bo.open_tab("/delays/{desk.delay("UA 482", ["22:30"])}")
    forms: List<(List<Text>, Text)> = [
      ([], "New time"),
      (["It departed"], "Real departure"),
      (["Add a traveler"], "Must leave by"),
      (["Steps and corrections", "Correct 22:30"], "Promised time"),
      (["More", "Correct the flight"], "Scheduled for"),
      (["Live", "Log a delay"], "Scheduled for"),
      (["Live", "Log a delay"], "Postponed to"),
    ]
    (clicks, label) = forms[each(0..forms.size)]
    for control in clicks { tab.click(control) }
    tab.type(label, "2140")
    tab.type("{label}, date", "2027-02-26")
    tab.type(label, "2150")
    expect tab.value("{label}, date") == "2027-02-26"
  })
}

test "a correction from a screen that's out of date is refused" with scenarios {
  at_desk(desk => {
    id = desk.delay("UA 482", ["22:30", "23:00"])
    seen = desk.shown(id)
    first = seen.steps[0].promised
    to_weather = Edit.of(desk.heard("22:30"), desk.heard("22:30", "Weather"))
    _ = desk.ann.send(Server.corrections.correct_step(id, first, to_weather))
    later =
      Server.corrections.correct_step(id, first, Edit.of(desk.heard("22:30"), desk.heard("22:35")))
    expect desk.bo.send(later) fails e and e.message.contains("changed")
    expect desk.bo.send(Server.corrections.remove_step(Seen.of(seen), first)) fails e
      and e.message.contains("changed")
    _ = desk.canceled("UA 482", ["23:00"])
    expect desk.ann.send(later) fails e and e.message.contains("already recorded as canceled")
  })
}

test "a flight can be corrected, but not into one that's already logged" with scenarios, test_tabs {
  at_desk(desk => {
    _ = desk.delay("UA 482", ["22:30"])
    id = desk.delay("UA 428", ["22:30"])
    tab = desk.ann.open_tab("/delays/{id}")
    tab.click("More")
    expect not tab.is_visible("Delete this delay")
    tab.click("Correct the flight")
    tab.type("Flight", "ua482")
    tab.click("Save")
    expect tab.is_visible("That flight already has a delay. A supervisor can merge the two.")
    tab.type("Flight", "ua429")
    tab.type("Scheduled for", "22:30")
    tab.click("Save")
    expect tab.is_visible("That has to be before the first postponed time.")
    tab.type("Scheduled for", "21:50")
    tab.click("Save")
    expect tab.texts(css(".staircase .rise")) == ["+40 min"]
    expect desk.delay("UA 429", ["22:30"]) == id
  })
}

test "a schedule can't be corrected to more than a week before a promise" with scenarios {
  at_desk(desk => {
    id = desk.delay("UA 482", ["22:30", "23:00"])
    expect correct(desk, id, "UA 482", at("22:59", 7)) fails e and e.field == "scheduled.time"
    correct(desk, id, "UA 482", at("23:00", 7))
    expect desk.steps(id) == ["22:30⁺⁷ Crew ann", "23:00⁺⁷ Crew ann"]
  })
}

test "only a supervisor deletes a delay, and its travelers go too" with scenarios, test_tabs {
  at_desk(desk => {
    id = desk.delay("UA 482", ["22:30"])
    desk.ann.send(Server.travelers.add(id, "Lind", "", at("04:00")))
    expect desk.ann.send(Server.corrections.delete(deletion(desk, id))) fails e
      and e.kind is :forbidden
    expect stored_rows("travelers").size == 1
    tab = desk.sue.open_tab("/delays/{id}")
    tab.click("More")
    tab.click("Delete this delay")
    tab.click("Delete")
    expect tab.address() == "/" and stored_rows("travelers").size == 0
    expect desk.bo.send(Server.announcements.log(id, desk.heard("23:00"))) fails e
      and e.kind is :not_found
  })
}

test "a traveler who's added after the supervisor looked isn't deleted unseen" with scenarios {
  at_desk(desk => {
    id = desk.delay("UA 482", ["22:30"])
    deleting = Server.corrections.delete(deletion(desk, id))
    desk.ann.send(Server.travelers.add(id, "Lind", "", at("04:00")))
    expect desk.sue.send(deleting) fails e and e.message.contains("changed since")
    expect desk.ann.send(Server.travelers.list(id)).size == 1
  })
}

test "whatever an agent saves while a supervisor confirms, the delay isn't deleted"
    with scenarios, test_tabs {
  set_time_limit(120s)
  at_desk(desk => {
    id = desk.delay("UA 482", ["22:30"])
    tab = desk.sue.open_tab("/delays/{id}")
    for control in ["More", "Delete this delay"] { tab.click(control) }
    to_weather = Edit.of(desk.heard("22:30"), desk.heard("22:30", "Weather"))
    match each(0..6) {
      0 => _ = desk.bo.send(Server.announcements.log(id, desk.heard("22:30")))
      1 => _ = desk.bo.send(Server.announcements.log(id, desk.heard("23:00")))
      2 => _ = desk.bo.send(
        Server.corrections.correct_step(id, desk.shown(id).steps[0].promised, to_weather)
      )
      3 => correct(desk, id, "UA 428", at("22:00"))
      4 => _ = desk.canceled("UA 482", ["22:30"])
      else => desk.bo.send(Server.travelers.add(id, "Lind", "", at("04:00")))
    }

    wait(each(0s, 5s))
    tab.click("Delete")
    expect stored_rows("delays").size == 1
  })
}

// ## A time that's brought forward

const forward_label = "The airline brought it forward, so remove 23:00"

// Opens the form for the latest of a delay's three steps, and types this time.
fn correcting_the_latest(desk: Desk, id: Str, typed: Str) -> BrowserTab {
  tab = desk.bo.open_tab("/delays/{id}")
  for control in ["Steps and corrections", "Correct 01:00⁺¹"] { tab.click(control) }
  tab.type("Promised time", typed)
  tab
}

test "the latest step only goes below another once the agent says why" with scenarios, test_tabs {
  at_desk(desk => {
    id = desk.delay("UA 482", ["22:30", "23:00", "01:00"])
    tab = correcting_the_latest(desk, id, "2245")
    tab.click("Save")
    expect desk.steps(id) == ["22:30 Crew ann", "23:00 Crew ann", "01:00⁺¹ Crew ann"]
    expect tab.is_visible("Say whether that time was mistyped or brought forward.")
    expect tab.value("Promised time") == "2245"

    is_forward = each(true, false)
    tab.click(if is_forward { forward_label } else { "It was mistyped, so keep 23:00" })
    tab.click("Save")
    if is_forward {
      expect desk.steps(id) == ["22:30 Crew ann", "22:45 Crew ann"]
      expect tab.is_visible(
        "bo brought 01:00⁺¹ for Crew forward to 22:45 for Crew, and removed 23:00 for Crew"
      )
    } else {
      expect desk.steps(id) == ["22:30 Crew ann", "22:45 Crew ann", "23:00 Crew ann"]
      expect tab.is_visible("bo corrected 01:00⁺¹ for Crew to 22:45 for Crew")
    }
  })
}

test "nothing is asked if the corrected time is still the latest" with scenarios, test_tabs {
  at_desk(desk => {
    id = desk.delay("UA 482", ["22:30", "23:00", "01:00"])
    typed = each("23:30", "23:00")
    tab = correcting_the_latest(desk, id, typed)
    expect tab.count(css("dialog [type=radio]")) == 0
    tab.click("Save")
    expect desk.steps(id).last() == "{typed} Crew ann"
  })
}

test "a time that's brought forward onto an earlier step joins it, and all above it go"
    with scenarios, test_tabs {
  at_desk(desk => {
    id = desk.delay("UA 482", ["22:30", "23:00", "23:30", "01:00"])
    tab = correcting_the_latest(desk, id, "2230")
    tab.click("The airline brought it forward, so remove 23:00, 23:30")
    tab.click("Save")
    expect desk.steps(id) == ["22:30 Crew ann"]
    expect tab.has_text(css(".history"), "and removed 23:00 for Crew, 23:30 for Crew")
  })
}

test "the question is put again if a colleague adds a step that would go too"
    with scenarios, test_tabs {
  at_desk(desk => {
    id = desk.delay("UA 482", ["22:30", "23:00", "01:00"])
    tab = correcting_the_latest(desk, id, "2245")
    tab.click(forward_label)
    _ = desk.ann.send(Server.announcements.log(id, desk.heard("23:30"), true))
    wait(2s)
    tab.click("Save")
    expect tab.is_visible("Say whether that time was mistyped or brought forward.")
    expect desk.steps(id).size == 4
  })
}

test "a time that's logged as another is brought forward isn't removed unseen" with scenarios {
  set_time_limit(120s)
  at_desk(desk => {
    id = desk.delay("UA 482", ["22:30", "23:00", "01:00"])
    (steps, change) = (desk.shown(id).steps, Edit.of(desk.heard("01:00"), desk.heard("22:45")))
    forward = Server.corrections.correct_step(id, steps[2].promised, change, :brought_forward, [
      steps[1].promised,
    ])
    other: ClockText = each("23:30", "02:00")
    (correction, _) = race(
      () => desk.bo.post_call(forward),
      () => desk.sue.post_call(Server.announcements.log(id, desk.heard(other), true)),
    )

    expect desk.steps(id).any(step => step.starts_with(other))
    expect desk.steps(id).size == if correction.status() == 200 { 3 } else { 4 }
    expect correction.status() == 200 or correction.contains("Someone else has just changed")
  })
}
