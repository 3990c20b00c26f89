import tasks
import test_tabs { css, open_blank_tab }
import time
import server/scenarios { anonymous, becomes_true, kill, move_clock, start }
import ./account { sign_in_by_form }
import ./delays
import ./desk { at, at_desk, correct, entry, merged_codeshare, race, type_new_delay }
import ./reasons

test "two agents who open the same flight at once create one delay with one step" with scenarios {
  set_time_limit(120s)
  at_desk(desk => {
    (heard, respelled) = (desk.heard("22:30"), FlightEntry { ..entry("ua0482"), origin: "ord" })
    (ann, bo) = race(
      () => desk.ann.post_call(Server.announcements.open(entry("UA 482"), heard)),
      () => desk.bo.post_call(Server.announcements.open(respelled, heard)),
    )

    expect ann.contains("opened") != bo.contains("opened")
    board = desk.ann.send(Server.delays.board())
    expect board.size == 1 and board[0].delay.steps.size == 1
    expect board[0].delay.steps[0].heard_by.sorted() == ["ann", "bo"]
  })
}

test "two agents who log one announcement at once create one step, whatever fails" with scenarios {
  set_time_limit(5m)
  at_desk(desk => {
    id = desk.delay("UA 482", ["22:30"])
    (agents, call) = ([desk.ann, desk.bo], Server.announcements.log(id, desk.heard("23:15")))
    simulate(() => { _ = tasks.map_index(2, i => agents[i].post_call(call)) })

    // Their calls may have been cut off, so both of them log it again.
    for agent in agents { _ = agent.send(call) }
    steps = desk.shown(id).steps
    expect steps.size == 2 and steps[1].heard_by.sorted() == ["ann", "bo"]
  })
}

test "of two reasons that are logged at once, one stands and the other agent is told"
    with scenarios {
  set_time_limit(120s)
  at_desk(desk => {
    id = desk.delay("UA 482", ["22:30"])
    (ann, bo) = race(
      () => desk.ann.post_call(Server.announcements.log(id, desk.heard("23:15", "Crew"))),
      () => desk.bo.post_call(Server.announcements.log(id, desk.heard("23:15", "Weather"))),
    )

    is_ann_first = bo.contains("other_reason")
    expect ann.contains("other_reason") != is_ann_first
    expect desk.steps(id)
      == ["22:30 Crew ann", if is_ann_first { "23:15 Crew ann+bo" } else { "23:15 Weather bo+ann" }]
  })
}

test "the second agent is told that the step is there, and with which reason" with scenarios {
  at_desk(desk => {
    id = desk.delay("UA 482", ["22:30", "23:15"])
    kill()
    start([])
    expect desk.bo.send(Server.announcements.log(id, desk.heard("22:30"))).effect == :same_step
    expect desk.bo.send(Server.announcements.log(id, desk.heard("23:15", "Weather"))).effect
      == :other_reason("Crew")
    expect desk.steps(id) == ["22:30 Crew ann+bo", "23:15 Crew ann+bo"]
  })
}

test "an earlier time only goes in if the agent says that the desk missed it" with scenarios {
  at_desk(desk => {
    id = desk.delay("UA 482", ["22:30", "00:40"])
    expect desk.bo.send(Server.announcements.log(id, desk.heard("23:15"))) fails e
      and e.code == "earlier"
    _ = desk.bo.send(Server.announcements.log(id, desk.heard("23:15"), true))
    expect desk.steps(id) == ["22:30 Crew ann", "23:15 Crew bo", "00:40⁺¹ Crew ann"]
  })
}

test "opening a flight again doesn't slip an earlier time in" with scenarios {
  at_desk(desk => {
    id = desk.delay("UA 482", ["23:30"])
    opening = Server.announcements.open(entry("UA 482"), desk.heard("23:00"))
    expect desk.bo.send(opening) fails e and e.code == "earlier"
    expect desk.steps(id) == ["23:30 Crew ann"]
  })
}

test "the same number on another day, or from another airport, is another flight" with scenarios {
  at_desk(desk => {
    _ = desk.delay("UA 482", ["22:30"])
    _ = desk.delay("UA 482", ["22:30"], nights_ago: 1)
    _ = desk.delay("UA 482", ["22:30"], origin: "DEN", agent: desk.bo)
    expect desk.ann.send(Server.delays.board()).size == 3
  })
}

test "a time that can't be a postponement is refused, with the reason" with scenarios {
  at_desk(desk => {
    mistakes = [
      (0, at("21:30"), "That's before the scheduled departure, 22:00 on Sun 28 Feb."),
      (0, at("22:00"), "That's the scheduled departure, so it isn't a postponement."),
      (8, at("22:30"), "That's more than a week after the scheduled departure. Check the date."),
      (-8, at("22:30", -8), "That's more than a week from now. Check the date."),
    ]
    for (nights_ago, promised, message) in mistakes {
      heard = Announcement { promised, reason_id: desk.reason("Crew") }
      expect desk.ann.send(Server.announcements.open(entry("UA 1", nights_ago), heard)) fails e
        and e.message == message
    }
  })
}

test "a retired reason is refused, and so is a visitor" with scenarios {
  at_desk(desk => {
    opening = Server.announcements.open(entry("UA 1"), desk.heard("22:30"))
    expect anonymous().send(opening) fails e and e.kind is :signed_out
    desk.sue.send(Server.reasons.set_retired(desk.reason("Crew"), true))
    expect desk.ann.send(opening) fails e and e.message.contains("retired")
  })
}

test "a small airport needs a time zone, which is remembered" with scenarios {
  at_desk(desk => {
    small = FlightEntry { ..entry("UA 1"), origin: "BZN" }
    expect desk.ann.send(Server.announcements.open(small, desk.heard("22:30"))) fails e
      and e.field == "zone"
    _ = desk.delay("UA 1", ["22:30"], origin: "BZN", zone: "America/Denver")
    expect desk.bo.send(Server.announcements.last_zone("BZN")) == "America/Denver"
  })
}

// ## Through the page

const monday_label = "It's really promised for Mon 1 Mar"

test "an agent logs a delay by its times alone, and the dates fill themselves in"
    with scenarios, test_tabs {
  at_desk(desk => {
    tab = desk.ann.open_tab("/")
    type_new_delay(tab, "ua482", "1130p", "0:75")
    tab.click("Log the delay")
    expect tab.is_visible("Enter a time such as 23:15, 2315 or 11:15p.")
    tab.type("Postponed to", "0015")
    tab.click("Log the delay")
    expect tab.is_visible("Scheduled for 23:30 on Sun 28 Feb 2027. Times are ORD's (CST).")
    expect tab.texts(css(".staircase .rise")) == ["+45 min"]
  })
}

test "a new time that's being typed is still there after a reload" with scenarios, test_tabs {
  at_desk(desk => {
    tab = desk.ann.open_tab("/delays/{desk.delay("UA 482", ["22:30"])}")
    tab.type("New time", "2345")
    tab.reload()
    expect tab.value("New time") == "2345"
  })
}

test "agents in different time zones share a step, though one's screen is behind"
    with scenarios, test_tabs {
  at_desk(desk => {
    id = desk.delay("UA 482", ["22:30"])
    (ann, bo) = (desk.ann.open_tab("/delays/{id}"), open_blank_tab())
    bo.set_time_zone("Asia/Manila")
    bo.visit("/delays/{id}")
    sign_in_by_form(bo, "bo", "a-password")
    bo.type("New time", "12:40 am")
    bo.set_network(:offline)
    ann.type("New time", "0040")
    ann.set_network(:lost_reply(1))
    ann.click("Log it")
    bo.click("Log it")
    bo.set_network(:ok)
    expect becomes_true(
      30s,
      () => bo.is_visible("That announcement was already logged, so it's still one step."),
    )
    expect becomes_true(30s, () => ann.value("New time") == "")
    expect desk.steps(id) == ["22:30 Crew ann", "00:40⁺¹ Crew ann+bo"]
  })
}

test "last evening's time isn't taken for the next evening's, unless the agent says so"
    with scenarios, test_tabs {
  at_desk(desk => {
    id = desk.delay("UA 482", ["22:30", "09:00"])
    tab = desk.bo.open_tab("/delays/{id}")
    tab.type("New time", "2230")
    tab.click("Log it")
    expect desk.steps(id) == ["22:30 Crew ann+bo", "09:00⁺¹ Crew ann"]
    tab.type("New time", "2230")
    tab.type("New time, date", "2027-03-01")
    expect tab.texts(css(".preview")) == ["+13 h 30 from the latest promise"]
    tab.click(monday_label)
    tab.click("Log it")
    expect desk.steps(id).last() == "22:30⁺¹ Crew bo"
  })
}

test "a flight that's held for a day can be given its first promise's time again"
    with scenarios, test_tabs {
  at_desk(desk => {
    id = desk.delay("UA 482", ["22:30"], nights_ago: 1)
    _ = desk.ann.send(Server.announcements.log(id, desk.heard("22:00")))
    tab = desk.bo.open_tab("/delays/{id}")
    tab.type("New time", "2230")
    tab.click("It's really promised for Sun 28 Feb")
    tab.click("Log it")
    expect desk.steps(id) == ["22:30 Crew ann", "22:00⁺¹ Crew ann", "22:30⁺¹ Crew bo"]
  })
}

test "the form asks before it takes an earlier time" with scenarios, test_tabs {
  at_desk(desk => {
    tab = desk.bo.open_tab("/delays/{desk.delay("UA 482", ["23:30"])}")
    tab.type("New time", "2245")
    tab.click("Log it")
    expect tab.has_text(css(".time-field"), "The latest promise is already 23:30.")
    tab.click("It's an earlier announcement that we missed")
    tab.click("Log it")
    expect tab.texts(css(".staircase .clock")) == ["22:00", "22:45", "23:30"]
  })
}

test "so does the form for a new delay, if a colleague has that flight" with scenarios, test_tabs {
  at_desk(desk => {
    (latest, shown) = each(("23:30", "23:30"), ("09:00", "09:00⁺¹"))
    _ = desk.delay("UA 482", [latest])
    tab = desk.bo.open_tab("/")
    type_new_delay(tab, "ua482", "2200", "2245")
    tab.click("Log the delay")
    expect tab.has_text(css("dialog"), "The latest promise is already {shown}.")
    tab.click("It's an earlier announcement that we missed")
    tab.click("Log the delay")
    expect tab.texts(css(".staircase .clock")) == ["22:00", "22:45", shown]
  })
}

test "an agent who opens last night's flight late the next morning joins its delay"
    with scenarios, test_tabs {
  at_desk(desk => {
    id = desk.delay("UA 482", ["22:30", "11:45"])
    move_clock(8h)
    tab = desk.bo.open_tab("/")
    type_new_delay(tab, "ua482", "2200", "1145")
    tab.click("Log the delay")
    expect desk.ann.send(Server.delays.board()).size == 1
    expect desk.steps(id) == ["22:30 Crew ann", "11:45⁺¹ Crew ann+bo"]
  })
}

test "however late a flight is, two agents who type the promise that's due create one step"
    with scenarios, test_tabs {
  set_time_limit(120s)
  at_desk(desk => {
    (nights_ago, number) = (each(0, 1, 3), each("ua482", "lh9052"))
    (waited, promised) = each((0h, at("03:45")), (8h, at("11:45")), (18h, at("21:45", -1)))
    id = merged_codeshare(desk, nights_ago)
    heard = Announcement { promised, reason_id: desk.reason("Crew") }
    _ = desk.ann.send(Server.announcements.log(id, heard, is_date_confirmed: true))
    move_clock(waited)
    tab = desk.bo.open_tab("/")
    type_new_delay(tab, number, "2200", promised.time)
    tab.click("Log the delay")
    expect desk.shown(id).steps.map(it => it.heard_by.join("+")) == ["ann", "ann+bo"]
  })
}

test "a delay that nobody finished doesn't take the next night's flight" with scenarios, test_tabs {
  at_desk(desk => {
    forgotten = desk.delay("UA 482", ["22:30"], nights_ago: 1)
    tab = desk.bo.open_tab("/")
    type_new_delay(tab, "ua482", "2200", "2230")
    tab.click("Log the delay")
    expect tab.is_visible("Scheduled for 22:00 on Sun 28 Feb 2027. Times are ORD's (CST).")
    expect desk.steps(forgotten) == ["22:30 Crew ann"]
  })
}

test "the form asks for a small airport's time zone once" with scenarios, test_tabs {
  at_desk(desk => {
    tab = desk.ann.open_tab("/")
    type_new_delay(tab, "DL 7", "2300", "2345", from: "BZN", to: "SLC")
    tab.type("BZN's time zone", "denver")
    tab.click("America/Denver")
    tab.click("Log the delay")
    expect tab.is_visible("Scheduled for 23:00 on Sun 28 Feb 2027. Times are BZN's (MST).")
    tab.visit("/")
    tab.click("Log a delay")
    tab.type("From", "BZN")
    expect tab.value("BZN's time zone") == "America/Denver"
  })
}

// ## Promises over a day after the schedule

test "a new promise over 24 hours after the schedule isn't saved unasked" with scenarios {
  at_desk(desk => {
    id = desk.delay("UA 482", ["22:30", "09:00"])
    heard = desk.heard(each("22:01", "23:15"), nights_ago: -1)
    for call in [
      Server.announcements.log(id, heard),
      Server.announcements.open(entry("UA 482"), heard),
      Server.announcements.open(entry("UA 9"), heard),
    ] {
      expect desk.bo.send(call) fails e and e.code == "far"
    }

    expect desk.bo.send(Server.delays.board()).size == 1
    _ = desk.bo.send(Server.announcements.log(id, desk.heard("22:00", nights_ago: -1)))
    expect desk.steps(id) == ["22:30 Crew ann", "09:00⁺¹ Crew ann", "22:00⁺¹ Crew bo"]
  })
}

test "a missed evening time doesn't land on the next night" with scenarios, test_tabs {
  at_desk(desk => {
    id = desk.delay("UA 482", ["22:30", "09:00"])
    tab = desk.bo.open_tab("/delays/{id}")
    tab.type("New time", "2315")
    tab.click("Log it")
    expect tab.has_text(css(".time-field"), "That's on Mon 1 Mar, 25 h 15 after the schedule.")
    expect tab.value("New time") == "2315" and desk.steps(id).size == 2

    tab.type("New time, date", "2027-02-28")
    tab.click("It's an earlier announcement that we missed")
    tab.click("Log it")
    expect desk.steps(id) == ["22:30 Crew ann", "23:15 Crew bo", "09:00⁺¹ Crew ann"]
  })
}

test "two agents who confirm a date at once make one step, and a third joins it unasked"
    with scenarios {
  set_time_limit(120s)
  at_desk(desk => {
    (id, heard) = (desk.delay("UA 482", ["22:30", "09:00"]), desk.heard("23:15", nights_ago: -1))
    (ann, bo) = race(
      () => desk.ann.post_call(Server.announcements.log(id, heard, is_date_confirmed: true)),
      () => desk.bo.post_call(
        Server.announcements.open(entry("UA 482"), heard, is_date_confirmed: true)
      ),
    )

    expect ann.contains("new_step") != bo.contains("new_step")
    expect desk.sue.send(Server.announcements.log(id, heard)).effect == :same_step
    steps = desk.shown(id).steps
    expect steps.size == 3 and steps[2].heard_by.sorted() == ["ann", "bo", "sue"]
  })
}

test "the form for a new delay asks about that very date, whether or not a colleague has the flight"
    with scenarios, test_tabs {
  at_desk(desk => {
    if each(false, true) { _ = desk.delay("UA 482", ["22:30"]) }
    tab = desk.bo.open_tab("/")
    type_new_delay(tab, "ua482", "2200", "2315")
    for (date, shown) in [("2027-03-02", "Tue 2 Mar"), ("2027-03-01", "Mon 1 Mar")] {
      tab.type("Postponed to, date", date)
      tab.click("Log the delay")
      expect tab.has_text(css("dialog"), "That's on {shown}")
      expect tab.value("Flight") == "ua482" and tab.value("Postponed to") == "2315"
      tab.click("It's really promised for {shown}")
    }

    tab.click("Log the delay")
    expect tab.texts(css(".staircase .clock")).last() == "23:15⁺¹"
    tab.type("New time", "2315")
    expect not tab.is_visible(monday_label)
  })
}

test "a missed announcement that's over a day late needs both answers" with scenarios, test_tabs {
  at_desk(desk => {
    id = desk.delay("UA 482", ["22:30"])
    latest = desk.heard("23:45", nights_ago: -1)
    _ = desk.ann.send(Server.announcements.log(id, latest, is_date_confirmed: true))
    tab = desk.bo.open_tab("/delays/{id}")
    tab.type("New time", "2315")
    for answer in ["It's an earlier announcement that we missed", monday_label] {
      tab.click("Log it")
      expect desk.steps(id).size == 2
      tab.click(answer)
    }

    tab.click("Log it")
    expect desk.steps(id) == ["22:30 Crew ann", "23:15⁺¹ Crew bo", "23:45⁺¹ Crew ann"]
  })
}

test "a schedule before 2000 is refused, whether it's typed or corrected" with scenarios {
  at_desk(desk => {
    (year, month, day) = each((1999, 12, 31), (27, 2, 28))
    too_old = WallTime { date: time.Date { year, month, day }, time: "22:00" }
    oldest = WallTime { ..too_old, date: time.Date { year: 2000, month: 1, day: 1 } }
    refusal = "That's before the year 2000. Check the date."
    flight = FlightEntry { ..entry("UA 482"), scheduled: too_old }
    expect desk.open(flight, [WallTime { ..too_old, time: "23:00" }]) fails e
      and e.message == refusal
    earliest = FlightEntry { ..flight, scheduled: oldest }
    id = desk.open(earliest, [WallTime { ..oldest, time: "23:00" }])
    expect correct(desk, id, "UA 482", too_old) fails e and e.message == refusal
  })
}
