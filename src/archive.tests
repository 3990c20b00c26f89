import test_tabs { css, role }
import server/scenarios { wait }
import ./desk { add_history, at_desk }
import ./reasons
import ./outcomes

test "the past flights can be sorted, filtered and searched" with scenarios, test_tabs {
  at_desk(desk => {
    _ = desk.delay("UA 482", ["22:30"])
    tab = desk.ann.open_tab("/past")
    expect tab.is_visible("No delay has finished yet.")
    add_history(desk)
    tab.visit("/past?sort=outcome")
    expect tab.texts(css("tbody a")) == ["DL 1", "DL 2", "AA 1", "AA 4", "AA 2", "AA 3"]
    expect tab.texts(css(".ending")) == [
      "Left 35 min late", "Left 1 h late", "Left 1 h 10 late", "Left 2 h late", "Left 3 h late",
      "Canceled",
    ]
    expect tab.texts(css(".step-count")) == ["1", "2", "2", "2", "3", "2"]
    tab.type(css("input[type=search]"), "aa4")
    wait(2s)
    expect tab.texts(css("tbody .reason")) == ["Weather", "Crew"]
    tab.visit("/past?filter=outcome:canceled")
    expect tab.texts(css("tbody a")) == ["AA 3"]
    tab.visit("/past?sort=flight&filter=reason:{desk.reason("Weather")}")
    expect tab.texts(css("tbody a")) == ["AA 4", "DL 2"]
  })
}

test "the past flights can be narrowed to a reason that has been retired"
    with scenarios, test_tabs {
  at_desk(desk => {
    add_history(desk)
    desk.sue.send(Server.reasons.set_retired(desk.reason("Weather"), true))
    tab = desk.ann.open_tab("/past?sort=flight")
    tab.click("Filter by Reasons")
    expect tab.is_visible(role(:checkbox, "Weather"))
    tab.click(role(:checkbox, "Weather"))
    expect tab.texts(css("tbody a")) == ["AA 4", "DL 2"]
  })
}

test "whatever is retired or merged, the filter offers a reason just if past flights show it"
    with scenarios, test_tabs {
  set_time_limit(120s)
  at_desk(desk => {
    add_history(desk)
    names = ["Crew", "Weather"]
    if each(false, true) {
      desk.sue.send(Server.reasons.merge(desk.reason("Weather"), desk.reason("Crew")))
    }

    for name in names {
      desk.sue.send(Server.reasons.set_retired(desk.reason(name), each(false, true)))
    }

    tab = desk.ann.open_tab("/past")
    shown = tab.texts(css("tbody .reason"))
    tab.click("Filter by Reasons")
    for name in names {
      expect tab.is_visible(role(:checkbox, name)) == shown.has(name)
    }
  })
}

test "Past has the newest 25 first, and keeps its page after a reload" with scenarios, test_tabs {
  at_desk(desk => {
    numbers = List.filled_by(30, i => "AA {i + 1}")
    for i, number in numbers {
      id = desk.delay(number, ["23:00"], nights_ago: i + 1)
      desk.ann.send(Server.outcomes.record_cancellation(id))
    }

    tab = desk.ann.open_tab("/past")
    expect tab.texts(css("tbody a")) == numbers[..25]
    tab.click("Next page")
    expect tab.texts(css("tbody a")) == numbers[25..]
    tab.reload()
    expect tab.texts(css("tbody a")) == numbers[25..]
  })
}
