import test_tabs { css }
import server/scenarios
import ./account { joined, signed_in }
import ./desk { at_desk, compared, race }
import ./main { play }

test "a supervisor adds, rewords and retires reasons" with scenarios, test_tabs {
  play(() => {
    tab = signed_in("admin").open_tab("/reasons")
    for name in ["Weather", "Crew"] {
      tab.click("Add a reason")
      tab.type("Name", name)
      tab.click("Add")
    }

    expect tab.texts(css("tbody .reason")) == ["Crew", "Weather"]
    tab.click("Change Crew")
    tab.click("Edit")
    tab.type("Name", " WEATHER")
    tab.click("Save")
    expect tab.is_visible("There's already a reason with that name.")
    tab.type("Name", "Crew hours")
    tab.click("Save")
    tab.click("Change Weather")
    tab.click("Retire")
    expect tab.texts(css("tbody .reason")) == ["Crew hours", "Weather"]
    offered = joined("ann").send(Server.reasons.choices())
    expect offered.map(reason => copy reason.wording.name) == ["Crew hours"]
  })
}

test "the usual reasons are added once, however often they're asked for" with scenarios {
  play(() => {
    admin = signed_in("admin")
    _ = admin.send(Server.reasons.add(Wording { name: "weather", hint: "" }))
    admin.send(Server.reasons.add_usual())
    admin.send(Server.reasons.add_usual())
    expect admin.send(Server.reasons.list()).size == 6
  })
}

test "merged reasons are compared as one, until the merge is undone" with scenarios, test_tabs {
  at_desk(desk => {
    _ = desk.departed("AA 1", ["22:30"], "22:40")
    _ = desk.departed("AA 2", ["22:30", "23:00"], "23:00", "Weather")
    id = desk.delay("UA 482", ["22:30"], "Weather")
    tab = desk.sue.open_tab("/reasons")
    tab.click("Change Weather")
    tab.click("Merge into another")
    expect tab.has_text(css("dialog"), "Its 3 steps")
    tab.type("It means the same as", "Crew")
    tab.click("Merge")
    expect tab.is_visible("Counts as Crew")
    expect compared(desk, id) == [("AA 1", :left(10)), ("AA 2", :left(30))]

    // The list that Ann chose from is out of date, by two merges.
    desk.sue.send(Server.reasons.merge(desk.reason("Crew"), desk.reason("Maintenance")))
    late = desk.delay("UA 9", ["22:30"], "Weather")
    expect desk.steps(late) == ["22:30 Maintenance ann"] and compared(desk, late).size == 2
    expect desk.ann.send(Server.reasons.choices()).size == 4

    tab.click("Change Weather")
    tab.click("Undo the merge")
    expect compared(desk, id) == [("AA 2", :left(30))]
  })
}

test "a merge says how many steps it moves, with those that were merged in before"
    with scenarios, test_tabs {
  at_desk(desk => {
    _ = desk.delay("UA 482", ["22:30", "23:00"], "Weather")
    _ = desk.delay("UA 9", ["22:30"])
    desk.sue.send(Server.reasons.merge(desk.reason("Weather"), desk.reason("Crew")))
    tab = desk.sue.open_tab("/reasons")
    tab.click("Change Crew")
    tab.click("Merge into another")
    expect tab.has_text(css("dialog"), "Its 3 steps")
  })
}

test "two reasons can't be merged into each other, even at once" with scenarios {
  set_time_limit(120s)
  at_desk(desk => {
    ids = [desk.reason("Crew"), desk.reason("Weather")]
    expect desk.ann.send(Server.reasons.merge(ids[0], ids[1])) fails e and e.kind is :forbidden
    (one_way, other_way) = race(
      () => desk.sue.post_call(Server.reasons.merge(ids[0], ids[1])),
      () => desk.sue.post_call(Server.reasons.merge(ids[1], ids[0])),
    )

    expect one_way.contains("already been merged") != other_way.contains("already been merged")
    expect desk.ann.send(Server.reasons.choices()).size == 5
  })
}
