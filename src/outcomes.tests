import test_tabs { css }
import server/scenarios { move_clock }
import ./announcements
import ./delays
import ./desk { at, at_desk, race }

test "an agent records a departure, but not before it has happened" with scenarios, test_tabs {
  at_desk(desk => {
    tab = desk.ann.open_tab("/delays/{desk.delay("UA 482", ["22:30", "02:15"])}")
    tab.click("It departed")
    tab.type("Real departure", "0330")
    tab.click("Record the departure")
    expect tab.is_visible("That time hasn't come yet. If it's a promise, log it as a new time.")
    tab.type("Real departure", "0240")
    tab.click("Record the departure")
    expect tab.texts(css(".outcome p"))
      == ["Departed at 02:40⁺¹, 4 h 40 late, after 2 postponements."]
    expect tab.texts(css(".staircase .rise")) == ["+30 min", "+3 h 45", "+25 min"]
    expect desk.bo.send(Server.delays.board()).is_empty()
  })
}

test "a flight that's held for a day isn't recorded as leaving the night before"
    with scenarios, test_tabs {
  at_desk(desk => {
    id = desk.delay("UA 482", ["22:30"], nights_ago: 1)
    _ = desk.ann.send(Server.announcements.log(id, desk.heard("22:00")))
    tab = desk.bo.open_tab("/delays/{id}")
    tab.click("It departed")
    tab.type("Real departure", "2230")
    tab.click("Record the departure")
    expect tab.texts(css(".outcome p"))
      == ["Departed at 22:30⁺¹, 24 h 30 late, after 2 postponements."]
  })
}

test "an agent takes back their own cancellation, and another can't" with scenarios, test_tabs {
  at_desk(desk => {
    id = desk.delay("UA 482", ["22:30"])
    tab = desk.ann.open_tab("/delays/{id}")
    tab.click("It was canceled")
    tab.click("Record the cancellation")
    expect tab.is_visible("Canceled after 1 postponement.") and not tab.is_visible("Log it")
    expect not desk.bo.open_tab("/delays/{id}").is_visible("Reopen")
    expect desk.bo.send(Server.outcomes.reopen(Seen.of(desk.shown(id)))) fails e
      and e.kind is :forbidden
    tab.click("Reopen")
    expect tab.is_visible("Log it")
  })
}

test "after an hour, only a supervisor can reopen a delay" with scenarios {
  at_desk(desk => {
    id = desk.delay("UA 482", ["22:30"])
    desk.ann.send(Server.outcomes.record_cancellation(id))
    move_clock(61m)
    reopening = Server.outcomes.reopen(Seen.of(desk.shown(id)))
    expect desk.ann.send(reopening) fails e and e.kind is :forbidden
    desk.sue.send(reopening)

    // A screen that still shows the cancellation can't undo the departure that replaced it.
    desk.bo.send(Server.outcomes.record_departure(id, at("23:00")))
    expect desk.sue.send(reopening) fails e and e.message.contains("changed since")
  })
}

test "a finished delay takes the same outcome again, and nothing else" with scenarios {
  at_desk(desk => {
    id = desk.delay("UA 482", ["22:30"])
    for agent in [desk.ann, desk.bo] {
      agent.send(Server.outcomes.record_departure(id, at("23:00")))
    }

    refusal = "This flight is already recorded as departed."
    expect desk.bo.send(Server.outcomes.record_departure(id, at("23:05"))) fails e
      and e.message == refusal
    expect desk.bo.send(Server.announcements.log(id, desk.heard("23:30"))) fails e
      and e.message == refusal
    expect desk.delay("UA 482", ["23:30"]) fails e and e.message == refusal
  })
}

test "of two outcomes that are saved at once, one stands and the other is refused" with scenarios {
  set_time_limit(120s)
  at_desk(desk => {
    id = desk.delay("UA 482", ["22:30"])
    (departure, cancellation) = race(
      () => desk.ann.post_call(Server.outcomes.record_departure(id, at("23:00"))),
      () => desk.bo.post_call(Server.outcomes.record_cancellation(id)),
    )
    is_canceled = desk.shown(id).outcome == :canceled
    expect (cancellation.status() == 200) == is_canceled
      and (departure.status() == 200) != is_canceled
  })
}

// ## Departures long before the promise

test "a departure over 30 minutes before the latest promise isn't saved unasked" with scenarios {
  at_desk(desk => {
    id = desk.delay("UA 482", ["23:00", "02:00"])
    expect desk.bo.send(Server.outcomes.record_departure(id, at(each("01:29", "22:10")))) fails e
      and e.code == "early"
    expect desk.shown(id).outcome is none
    desk.bo.send(Server.outcomes.record_departure(id, at("01:30")))
    expect desk.shown(id).outcome is some(:departed(_))
  })
}

test "the form keeps an early departure, and saves it once that very time is confirmed"
    with scenarios, test_tabs {
  at_desk(desk => {
    id = desk.delay("UA 482", ["23:00", "02:00"])
    tab = desk.bo.open_tab("/delays/{id}")
    tab.click("It departed")
    for typed in ["2210", "0129"] {
      tab.type("Real departure", typed)
      tab.click("Record the departure")
      expect tab.has_text(css("dialog"), "before the latest promise, 02:00⁺¹. Check it")
      expect tab.value("Real departure") == typed and desk.shown(id).outcome is none
      tab.click("It really left that early")
    }

    tab.click("Record the departure")
    expect tab.texts(css(".outcome p"))
      == ["Departed at 01:29⁺¹, 3 h 29 late, after 2 postponements."]
  })
}

test "confirming doesn't allow a departure before the schedule" with scenarios {
  at_desk(desk => {
    id = desk.delay("UA 482", ["23:00", "02:00"])
    expect desk.bo.send(Server.outcomes.record_departure(id, at("21:59"), true)) fails e
      and e.message.contains("before the scheduled departure")
    desk.bo.send(Server.outcomes.record_departure(id, at("22:10"), true))

    // A colleague who saw the same departure saves nothing, so they aren't asked.
    expect desk.ann.send(Server.outcomes.record_departure(id, at("22:10"))) succeeds
  })
}
