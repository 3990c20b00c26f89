import test_tabs { BrowserTab, css }
import server/scenarios { anonymous, move_clock, wait }
import server/two_worlds
import ./call_list
import ./desk {
  Desk, add_history, as_it_is, at, at_desk, correct, deeds, edit_as, groups, handler_on, named,
  new_desk, on_the_night, pair, pick, race,
}
import ./duplicates
import ./handling
import ./main { play }
import ./outcomes

test "a traveler's spare minutes and odds shrink as the delay grows" with scenarios, test_tabs {
  at_desk(desk => {
    add_history(desk)
    tab = desk.bo.open_tab("/delays/{desk.delay("UA 482", ["22:30", "03:30"])}")
    for (name, deadline) in [("Okafor", "0600"), ("Lind", "0415")] {
      tab.click("Add a traveler")
      tab.type("Name or booking code", name)
      tab.type("Must leave by", deadline)
      tab.click("Add")
    }

    expect tab.texts(css(".prospects"))
      == ["45 min to spare · 2 of 4 in time", "2 h 30 to spare · 3 of 4 in time"]
    expect tab.value("Spare minutes") == "45"
    expect desk.ann.open_tab("/").texts(css(".odds p"))
      == ["Lind and 1 other: 45 min to spare", "2 of 4 like it left in time"]

    tab.click("Okafor")
    _ = desk.delay("UA 482", ["04:30"])
    wait(2s)
    expect tab.texts(css(".prospects"))
      == ["15 min short · 0 of 1 in time", "1 h 30 to spare · 1 of 1 in time"]
    expect tab.value("Spare minutes") == "90"
    tab.click("Remove Okafor")
    tab.click("Remove")
    expect tab.count(css(".traveler")) == 1 and tab.value("Spare minutes") == "-15"
  })
}

test "a deadline that has passed gets no odds, and the outcome says who made it"
    with scenarios, test_tabs {
  at_desk(desk => {
    add_history(desk)
    id = desk.delay("UA 482", ["22:30", "02:00"])
    desk.ann.send(Server.travelers.add(id, "Lind", "", at("02:29")))
    desk.ann.send(Server.travelers.add(id, "Okafor", "", at("02:30")))
    expect desk.bo.send(Server.travelers.add(id, "LIND", "", at("04:00"))) fails e
      and e.field == "name"
    tab = desk.bo.open_tab("/delays/{id}")
    expect tab.texts(css(".prospects")) == ["The deadline has passed", "The deadline has passed"]
    expect desk.ann.open_tab("/").texts(css(".odds p"))
      == ["2 travelers past their deadline", "0 of 2 like it left within the next hour"]

    is_canceled = each(false, true)
    _ = if is_canceled {
      desk.canceled("UA 482", ["02:00"])
    } else {
      desk.departed("UA 482", ["02:00"], "02:30")
    }

    wait(2s)
    expect tab.texts(css(".prospects"))
      == ["Missed the deadline", if is_canceled { "Missed the deadline" } else { "Left in time" }]
  })
}

test "the outlook leaves a traveler once their deadline has passed" with scenarios, test_tabs {
  at_desk(desk => {
    add_history(desk)
    id = desk.delay("UA 482", ["22:30", "02:15"])
    desk.ann.send(Server.travelers.add(id, "Lind", "", at("03:01")))
    desk.ann.send(Server.travelers.add(id, "Okafor", "", at("05:15")))
    tab = desk.bo.open_tab("/delays/{id}")
    tab.click("Lind")
    expect tab.value("Spare minutes") == "1"
    wait(3m)
    expect tab.texts(css(".prospects"))[0] == "The deadline has passed"
    expect tab.value("Spare minutes") == "132" and tab.is_disabled("Lind")
  })
}

test "a deadline that's hours before the latest promise isn't taken for the next night's"
    with scenarios, test_tabs {
  at_desk(desk => {
    add_history(desk)
    tab = desk.bo.open_tab("/delays/{desk.delay("UA 482", ["22:30", "11:30"])}")
    tab.click("Add a traveler")
    tab.type("Name or booking code", "Lind")
    tab.type("Must leave by", "0500")
    tab.click("Add")
    expect tab.texts(css(".prospects")) == ["6 h 30 short · 0 of 4 in time"]
  })
}

test "a traveler can be added to a canceled flight, but not to one that has left"
    with scenarios, test_tabs {
  at_desk(desk => {
    (canceled, left) = (desk.canceled("DL 9", ["23:30"]), desk.departed("AA 7", ["02:00"], "02:30"))
    before = desk.shown(canceled)
    tab = desk.bo.open_tab("/delays/{canceled}")
    tab.click("Add a traveler")
    tab.type("Name or booking code", "Zoe")
    tab.type("Must leave by", "0630")
    tab.click("Add")
    expect tab.texts(css(".prospects")) == ["Needs another flight · 3 h 30 left"]
    expect desk.shown(canceled) == before

    expect desk.bo.send(Server.travelers.add(left, "Zoe", "", at("06:30"))) fails e
      and e.message.contains("departed")
    tab.visit("/delays/{left}")
    expect not tab.is_visible("Add a traveler")
  })
}

test "a visitor can't tell who is traveling" with scenarios {
  set_time_limit(5m)
  two_worlds.run(play, worlds => {
    desk = new_desk()
    id = desk.delay("UA 482", ["22:30"])
    _ = worlds.secretly_either(
      owner: desk.ann,
      outsiders: [anonymous()],
      () => desk.ann.post_call(Server.travelers.add(id, "Lind", "", at("04:00"))),
      () => desk.ann.post_call(Server.travelers.add(id, "Okafor", "", at("05:00"))),
    )
  })
}

// ## Editing

test "a changed deadline regroups the traveler, and refuses what was begun before it"
    with scenarios, test_tabs {
  set_time_limit(120s)
  on_the_night((desk, night) => {
    screen = "/delays/{night.united}"
    (ann, bo, sue) = (
      desk.ann.open_tab("/calls"),
      desk.bo.open_tab(if each(true, false) { "/calls" } else { screen }),
      desk.sue.open_tab(screen),
    )
    pick(bo, "Lee", "Edit")
    has_begun = each(true, false)
    if has_begun { bo.type("What's at stake", "A wedding") }
    for control in ["More", "Delete this delay"] { sue.click(control) }

    pick(ann, "Lee", "Edit")
    ann.type("Must leave by", "0415")
    ann.click("Save")
    expect groups(ann) == "Sam Roy | Kim | Una Lee Max"
    lee = named(desk, night.united, "Lee")
    expect deeds(desk, lee.id)[1..]
      == ["ann changed the deadline, which was 04:14 CST on Mon 1 Mar"]

    wait(each(0s, 5s))
    sue.click("Delete")
    if not has_begun { bo.type("What's at stake", "A wedding") }
    bo.click("Save")
    expect named(desk, night.united, "Lee") == lee
    expect bo.has_text(css("dialog"), "Lee has changed since you looked: ann changed the deadline")
    expect bo.value("What's at stake") == "A wedding" and bo.value("Must leave by") == "04:15"

    // Now that he has seen her change, his goes beside it.
    bo.click("Save")
    saved = named(desk, night.united, "Lee")
    expect (saved.note, saved.deadline) == ("A wedding", lee.deadline)
  })
}

test "a form keeps its typing as its traveler changes group or leaves the list"
    with scenarios, test_tabs {
  on_the_night((desk, night) => {
    tab = desk.ann.open_tab("/calls")
    pick(tab, "Kim", "Edit")
    tab.type("What's at stake", "A wedding")
    wait(16m)
    expect groups(tab) == "Sam Kim Roy | Lee | Una Max"
    desk.bo.send(Server.outcomes.record_departure(night.united, at("03:15")))
    wait(2s)
    expect groups(tab) == "Sam Roy |  | Una" and tab.value("What's at stake") == "A wedding"
    tab.click("Save")
    expect named(desk, night.united, "Kim").note == "A wedding"
  })
}

test "a form keeps its typing when its traveler has been removed" with scenarios, test_tabs {
  on_the_night((desk, night) => {
    tab = desk.ann.open_tab("/delays/{night.american}")
    pick(tab, "Sam", "Edit")
    tab.type("What's at stake", "A wedding")
    for name in ["Sam", "Tia"] {
      desk.bo.send(Server.travelers.remove(as_it_is(desk, night.american, name)))
    }

    wait(2s)
    tab.click("Save")
    expect tab.is_visible("That traveler has been removed.")
    expect tab.value("What's at stake") == "A wedding"
  })
}

test "an edit has the same limits as adding" with scenarios, test_tabs {
  on_the_night((desk, night) => {
    tab = desk.ann.open_tab("/calls")
    pick(tab, "Lee", "Edit")
    (label, typed, refusal) = each(
      ("Name or booking code", "max", "already listed"),
      ("Name or booking code", "x".repeat(61), "up to 60 characters"),
      ("What's at stake", "x".repeat(201), "200 characters"),
      ("Must leave by", "2159", "before the scheduled departure"),
      ("Must leave by, date", "2027-03-08", "more than a week after"),
    )
    tab.type(label, typed)
    tab.click("Save")
    expect tab.has_text(css("dialog"), refusal)
    expect deeds(desk, named(desk, night.united, "Lee").id).size == 1
  })
}

test "an edit only checks what it changes, and one that changes nothing isn't in the trail"
    with scenarios {
  on_the_night((desk, night) => {
    id = desk.delay("LH 9052", ["22:30"])
    desk.ann.send(Server.travelers.add(id, "LEE", "", at("22:00")))
    desk.sue.send(Server.duplicates.merge(pair(desk, night.united, id), :codeshare))
    correct(desk, night.united, "UA 482", at("22:15"))
    edit_as(desk.bo, desk, night.united, "LEE", it => { it.deadline.time = "10:00p" })
    edit_as(desk.bo, desk, night.united, "LEE", it => { (it.name, it.note) = ("lee", "A wedding") })
    expect deeds(desk, named(desk, night.united, "lee").id)
      == ["ann added them to LH 9052", "bo changed the name and the note"]
  })
}

test "an edited deadline is tonight's, unless the saved one is from another day"
    with scenarios, test_tabs {
  on_the_night((desk, _) => {
    (later, typed, date) =
      each((0h, "1900", "2027-03-01"), (0h, "2300", "2027-02-28"), (72h, "0700", "2027-03-01"))
    move_clock(later)
    tab = desk.ann.open_tab("/calls")
    if later > 0h { tab.click(css("summary")) }
    pick(tab, "Roy", "Edit")
    tab.type("Must leave by", typed)
    expect tab.value("Must leave by, date") == date
  })
}

// ## Moving

// Opens Roy's form, and chooses UA 482.
fn moving_roy(desk: Desk, address: Str) -> BrowserTab {
  tab = desk.ann.open_tab(address)
  pick(tab, "Roy", "Move to another flight")
  tab.type("Rebooked onto", "UA 482 ORD → SFO, 22:00 on Sun 28 Feb")
  tab
}

test "a traveler moves with their handler, note and trail, and the form gives their count first"
    with scenarios, test_tabs {
  on_the_night((desk, night) => {
    desk.ann.send(Server.handling.take_charge(as_it_is(desk, night.delta, "Roy")))
    edit_as(desk.ann, desk, night.delta, "Roy", it => { it.note = "A wedding" })
    tab = moving_roy(desk, if each(true, false) { "/calls" } else { "/delays/{night.delta}" })
    expect tab.count(css("option")) == 3
    tab.type("Must leave by", "0539")
    expect tab.texts(css("dialog .prospects")) == ["2 h 09 to spare · 2 of 4 in time"]
    tab.type("Must leave by", "0540")
    expect tab.texts(css("dialog .prospects")) == ["2 h 10 to spare · 3 of 4 in time"]
    tab.click("Move")

    tab.visit("/calls")
    expect groups(tab) == "Sam | Kim Lee | Una Max Roy" and handler_on(tab, "Roy") == "Yours"
    expect desk.bo.send(Server.travelers.list(night.delta)) == []
    roy = named(desk, night.united, "Roy")
    expect roy.note == "A wedding"
    expect deeds(desk, roy.id) == [
      "ann added them to DL 9",
      "ann took them",
      "ann changed the note",
      "ann moved them to UA 482 from DL 9 ORD → SFO, where the deadline was 06:00 CST on Mon 1 Mar",
    ]
  })
}

test "a move is refused if the flight has just ended, or the traveler has changed"
    with scenarios, test_tabs {
  set_time_limit(120s)
  on_the_night((desk, night) => {
    tab = moving_roy(desk, "/calls")
    tab.type("Must leave by", "0540")
    is_canceled = each(true, false)
    if is_canceled {
      desk.bo.send(Server.outcomes.record_cancellation(night.united))
    } else {
      edit_as(desk.bo, desk, night.delta, "Roy", it => { it.note = "A wedding" })
    }

    wait(each(0s, 5s))
    tab.click("Move")
    expect tab.has_text(
      css("dialog"),
      if is_canceled { "recorded as canceled" } else { "bo changed the note" },
    )
    expect tab.value("Must leave by") == "0540" and tab.value("Rebooked onto") == night.united
    expect desk.bo.send(Server.travelers.list(night.delta)).size == 1
    tab.click("Move")
    expect desk.bo.send(Server.travelers.list(night.delta)).size == if is_canceled { 1 } else { 0 }
  })
}

test "a move is refused if that flight has left or lists the name, or the deadline is too early"
    with scenarios {
  on_the_night((desk, night) => {
    desk.ann.send(Server.travelers.add(night.southwest, "KIM", "", at("05:00")))
    kim = as_it_is(desk, night.united, "Kim")
    refusals: List<(Text, airport_time.ClockText, Text)> = [
      (night.american, "05:00", "recorded as departed"),
      (night.southwest, "05:00", "already listed on WN 5"),
      (night.united, "05:00", "already listed on UA 482"),
      (desk.delay("AS 1", ["23:00"]), "21:59", "before the scheduled departure"),
    ]
    for (id, deadline, why) in refusals {
      expect desk.bo.send(Server.travelers.move(kim, id, at(deadline))) fails e
        and e.message.contains(why)
    }
  })
}

test "a moved traveler's deadline is by the new airport's clock" with scenarios, test_tabs {
  on_the_night((desk, night) => {
    id = desk.delay("B6 1", ["05:00"], "Weather", origin: "JFK", agent: desk.bo)
    was = named(desk, night.delta, "Roy").deadline
    tab = moving_roy(desk, "/calls")
    tab.type("Must leave by", "0600")
    tab.type("Rebooked onto", "B6 1 JFK → SFO, 22:00 on Sun 28 Feb")
    expect tab.has_text(css("dialog .prospects"), "1 h to spare")
    tab.click("Move")
    expect named(desk, id, "Roy").deadline == was - 60
  })
}

test "a traveler whom two agents move at once ends up on exactly one flight" with scenarios {
  set_time_limit(5m)
  on_the_night((desk, night) => {
    sam = as_it_is(desk, night.american, "Sam")
    (ann, bo) = race(
      () => desk.ann.post_call(Server.travelers.move(sam, night.united, at("05:00"))),
      () => desk.bo.post_call(Server.travelers.move(sam, night.southwest, at("05:00"))),
    )
    (won, lost, id) = if ann.status() == 200 {
      (ann, bo, night.united)
    } else {
      (bo, ann, night.southwest)
    }

    expect won.status() == 200 and lost.contains("Sam has changed since you looked")
    calls = desk.sue.send(Server.call_list.list()).filter(it => it.traveler.name == "Sam")
    expect calls.map(it => it.delay.id) == [id]
    expect desk.sue.send(Server.travelers.list(night.american)).map(it => it.name) == ["Tia"]
  })
}
