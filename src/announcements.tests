import tasks
import server/scenarios { anonymous, kill, start }
import ./delays
import ./desk { at, at_desk, entry }
import ./reasons

test "two agents who open the same flight at once create one delay with one step" with scenarios {
  set_time_limit(120s)
  at_desk(desk => {
    openings = [
      (desk.ann, entry("UA 482")),
      (desk.bo, FlightEntry { ..entry("ua0482"), origin: "ord" }),
    ]
    simulate(only: [], () => {
      _ = tasks.map_index(
        2,
        i => openings[i].0.post_call(Server.announcements.open(openings[i].1, desk.heard("22:30"))),
      )
    })

    board = desk.ann.send(Server.delays.board())
    expect board.size == 1 and board[0].steps.size == 1
    expect board[0].steps[0].heard_by.sorted() == ["ann", "bo"]
  })
}

test "two agents who log one announcement at once create one step, whatever fails" with scenarios {
  set_time_limit(5m)
  at_desk(desk => {
    id = desk.delay("UA 482", ["22:30"])
    (agents, call) = ([desk.ann, desk.bo], Server.announcements.log(id, desk.heard("23:15")))
    simulate(() => { _ = tasks.map_index(2, i => agents[i].post_call(call)) })

    // Their calls may have been cut off, so both of them log it again.
    for agent in agents { _ = agent.send(call) }
    steps = desk.shown(id).steps
    expect steps.size == 2 and steps[1].heard_by.sorted() == ["ann", "bo"]
  })
}

test "the second agent is told that the step is there, and with which reason" with scenarios {
  at_desk(desk => {
    id = desk.delay("UA 482", ["22:30", "23:15"])
    kill()
    start([])
    expect desk.bo.send(Server.announcements.log(id, desk.heard("22:30"))).effect == :same_step
    expect desk.bo.send(Server.announcements.log(id, desk.heard("23:15", "Weather"))).effect
      == :other_reason("Crew")
    expect desk.steps(id) == ["22:30 Crew ann+bo", "23:15 Crew ann+bo"]
  })
}

test "an earlier time only goes in if the agent says that the desk missed it" with scenarios {
  at_desk(desk => {
    id = desk.delay("UA 482", ["22:30", "00:40"])
    expect desk.bo.send(Server.announcements.log(id, desk.heard("23:15"))) fails e
      and e.code == "earlier"
    _ = desk.bo.send(Server.announcements.log(id, desk.heard("23:15"), true))
    expect desk.steps(id) == ["22:30 Crew ann", "23:15 Crew bo", "00:40⁺¹ Crew ann"]
  })
}

test "the same number on another day, or from another airport, is another flight" with scenarios {
  at_desk(desk => {
    _ = desk.delay("UA 482", ["22:30"])
    _ = desk.delay("UA 482", ["22:30"], nights_ago: 1)
    _ = desk.bo.send(
      Server.announcements.open(
        FlightEntry { ..entry("UA 482"), origin: "DEN" },
        desk.heard("22:30"),
      )
    )
    expect desk.ann.send(Server.delays.board()).size == 3
  })
}

test "a time that can't be a postponement is refused, with the reason" with scenarios {
  at_desk(desk => {
    mistakes = [
      (0, at("21:30"), "That's before the scheduled departure, 22:00 on Sun 28 Feb."),
      (0, at("22:00"), "That's the scheduled departure, so it isn't a postponement."),
      (8, at("22:30"), "That's more than a week after the scheduled departure. Check the date."),
      (-8, at("22:30", -8), "That's more than a week from now. Check the date."),
    ]
    for (nights_ago, promised, message) in mistakes {
      heard = Announcement { promised, reason_id: desk.reason("Crew") }
      expect desk.ann.send(Server.announcements.open(entry("UA 1", nights_ago), heard)) fails e
        and e.message == message
    }
  })
}

test "a retired reason is refused, and so is a visitor" with scenarios {
  at_desk(desk => {
    opening = Server.announcements.open(entry("UA 1"), desk.heard("22:30"))
    expect anonymous().send(opening) fails e and e.kind is :signed_out
    desk.sue.send(Server.reasons.set_retired(desk.reason("Crew"), true))
    expect desk.ann.send(opening) fails e and e.message.contains("retired")
  })
}

test "a small airport needs a time zone, which is remembered" with scenarios {
  at_desk(desk => {
    small = FlightEntry { ..entry("UA 1"), origin: "BZN" }
    expect desk.ann.send(Server.announcements.open(small, desk.heard("22:30"))) fails e
      and e.field == "zone"
    _ = desk.ann.send(
      Server.announcements.open(
        FlightEntry { ..small, zone: "America/Denver" },
        desk.heard("22:30"),
      )
    )
    expect desk.bo.send(Server.announcements.last_zone("BZN")) == "America/Denver"
  })
}
