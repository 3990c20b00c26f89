import test_tabs { css }
import server/scenarios { anonymous, wait }
import server/two_worlds
import ./desk { Desk, at, at_desk, new_desk }
import ./main { play }
import ./outlook { add_history }

pub fn named(desk: Desk, delay_id: Str, name: Str) -> ListedTraveler {
  listed = desk.sue.send(Server.travelers.list(delay_id))
  listed.first_where(it => it.name == name) else panic("{name} isn't on that delay")
}

// What a screen that's up to date would send.
pub fn as_it_is(desk: Desk, delay_id: Str, name: Str) -> Seen<Version> {
  Seen.of(named(desk, delay_id, name).version)
}

test "a traveler's spare minutes and odds shrink as the delay grows" with scenarios, test_tabs {
  at_desk(desk => {
    add_history(desk)
    tab = desk.bo.open_tab("/delays/{desk.delay("UA 482", ["22:30", "03:30"])}")
    for (name, deadline) in [("Okafor", "0600"), ("Lind", "0415")] {
      tab.click("Add a traveler")
      tab.type("Name or booking code", name)
      tab.type("Must leave by", deadline)
      tab.click("Add")
    }

    expect tab.texts(css(".prospects"))
      == ["45 min to spare · 2 of 4 in time", "2 h 30 to spare · 3 of 4 in time"]
    expect tab.value("Spare minutes") == "45"
    expect desk.ann.open_tab("/").texts(css(".odds p"))
      == ["Lind and 1 other: 45 min to spare", "2 of 4 like it left in time"]

    tab.click("Okafor")
    _ = desk.delay("UA 482", ["04:30"])
    wait(2s)
    expect tab.texts(css(".prospects"))
      == ["15 min short · 0 of 1 in time", "1 h 30 to spare · 1 of 1 in time"]
    expect tab.value("Spare minutes") == "90"
    tab.click("Remove Okafor")
    tab.click("Remove")
    expect tab.count(css(".traveler")) == 1 and tab.value("Spare minutes") == "-15"
  })
}

test "a deadline that has passed gets no odds, and the outcome says who made it"
    with scenarios, test_tabs {
  at_desk(desk => {
    add_history(desk)
    id = desk.delay("UA 482", ["22:30", "02:00"])
    desk.ann.send(Server.travelers.add(id, "Lind", "", at("02:29")))
    desk.ann.send(Server.travelers.add(id, "Okafor", "", at("02:30")))
    expect desk.bo.send(Server.travelers.add(id, "LIND", "", at("04:00"))) fails e
      and e.field == "name"
    tab = desk.bo.open_tab("/delays/{id}")
    expect tab.texts(css(".prospects")) == ["The deadline has passed", "The deadline has passed"]
    expect desk.ann.open_tab("/").texts(css(".odds p"))
      == ["2 travelers past their deadline", "0 of 2 like it left within the next hour"]

    is_canceled = each(false, true)
    _ = if is_canceled {
      desk.canceled("UA 482", ["02:00"])
    } else {
      desk.departed("UA 482", ["02:00"], "02:30")
    }

    wait(2s)
    expect tab.texts(css(".prospects"))
      == ["Missed the deadline", if is_canceled { "Missed the deadline" } else { "Left in time" }]
  })
}

test "the outlook leaves a traveler once their deadline has passed" with scenarios, test_tabs {
  at_desk(desk => {
    add_history(desk)
    id = desk.delay("UA 482", ["22:30", "02:15"])
    desk.ann.send(Server.travelers.add(id, "Lind", "", at("03:01")))
    desk.ann.send(Server.travelers.add(id, "Okafor", "", at("05:15")))
    tab = desk.bo.open_tab("/delays/{id}")
    tab.click("Lind")
    expect tab.value("Spare minutes") == "1"
    wait(3m)
    expect tab.texts(css(".prospects"))[0] == "The deadline has passed"
    expect tab.value("Spare minutes") == "132" and tab.is_disabled("Lind")
  })
}

test "a deadline that's hours before the latest promise isn't taken for the next night's"
    with scenarios, test_tabs {
  at_desk(desk => {
    add_history(desk)
    tab = desk.bo.open_tab("/delays/{desk.delay("UA 482", ["22:30", "11:30"])}")
    tab.click("Add a traveler")
    tab.type("Name or booking code", "Lind")
    tab.type("Must leave by", "0500")
    tab.click("Add")
    expect tab.texts(css(".prospects")) == ["6 h 30 short · 0 of 4 in time"]
  })
}

test "a traveler can be added to a canceled flight, but not to one that has left"
    with scenarios, test_tabs {
  at_desk(desk => {
    (canceled, left) = (desk.canceled("DL 9", ["23:30"]), desk.departed("AA 7", ["02:00"], "02:30"))
    before = desk.shown(canceled)
    tab = desk.bo.open_tab("/delays/{canceled}")
    tab.click("Add a traveler")
    tab.type("Name or booking code", "Zoe")
    tab.type("Must leave by", "0630")
    tab.click("Add")
    expect tab.texts(css(".prospects")) == ["Missed the deadline"]
    expect desk.shown(canceled) == before

    expect desk.bo.send(Server.travelers.add(left, "Zoe", "", at("06:30"))) fails e
      and e.message.contains("departed")
    tab.visit("/delays/{left}")
    expect not tab.is_visible("Add a traveler")
  })
}

test "a visitor can't tell who is traveling" with scenarios {
  set_time_limit(5m)
  two_worlds.run(play, worlds => {
    desk = new_desk()
    id = desk.delay("UA 482", ["22:30"])
    _ = worlds.secretly_either(
      owner: desk.ann,
      outsiders: [anonymous()],
      () => desk.ann.post_call(Server.travelers.add(id, "Lind", "", at("04:00"))),
      () => desk.ann.post_call(Server.travelers.add(id, "Okafor", "", at("05:00"))),
    )
  })
}
