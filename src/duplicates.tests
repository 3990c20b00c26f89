import test_tabs { css }
import server/scenarios
import ../share/airports { FlightNumber }
import ./announcements
import ./desk { Desk, at, at_desk, compared, correct, entry, merged_codeshare, pair, race }
import ./entries { FlightEntry }
import ./outcomes
import ./travelers

const codeshare_label = "A codeshare, so whatever is logged for it goes to this delay"

test "a supervisor merges a codeshare, and its number and link lead to the one delay"
    with scenarios, test_tabs {
  at_desk(desk => {
    (kept, duplicate) =
      (desk.delay("UA 482", ["22:30", "23:30"]), desk.delay("LH 9052", ["23:00", "23:30"]))
    _ = desk.delay("UA 482", ["22:30"], nights_ago: 1)
    desk.bo.send(Server.travelers.add(duplicate, "Lind", "", at("04:00")))
    tab = desk.sue.open_tab("/duplicates")
    expect tab.texts(css("main li a")) == ["UA 482", "LH 9052"]
    tab.click("Merge into UA 482")
    tab.type("The duplicate", "LH 9052 to SFO, 22:00 on Sun 28 Feb")
    expect tab.texts(css("dialog .staircase .clock")) == ["22:00", "22:30", "23:00", "23:30"]
    tab.click(codeshare_label)
    tab.click("Merge them")
    expect tab.is_visible("No two delays look like the same flight.")

    expect desk.delay("LH 9052", ["23:45"]) == kept
    tab.visit("/delays/{duplicate}")
    expect tab.texts(css(".staircase .clock")) == ["22:00", "22:30", "23:00", "23:30", "23:45"]
    expect tab.is_visible("Lind") and tab.is_visible("ann logged 23:00 for Crew")
    expect tab.has_text(css("hgroup"), "Also logged as LH 9052.")
  })
}

test "both numbers of a codeshare follow a corrected date, and free the wrong one" with scenarios {
  at_desk(desk => {
    id = merged_codeshare(desk)
    correct(desk, id, "UA 482", at("22:00", 1))
    for number in ["UA 482", "LH 9052"] {
      opening =
        Server.announcements.open(entry(number, 1), desk.heard("23:00"), is_date_confirmed: true)
      expect desk.ann.send(opening).delay_id == id
      expect desk.delay(number, ["23:00"]) != id
    }
  })
}

test "a codeshare that's corrected to its other number keeps both" with scenarios {
  at_desk(desk => {
    id = merged_codeshare(desk)
    correct(desk, id, "LH 9052", at("22:00"))
    expect desk.delay("UA 482", ["23:00"]) == id and desk.delay("LH 9052", ["23:00"]) == id
    expect desk.shown(id).other_numbers == ["UA 482"]
  })
}

test "a codeshare that's corrected to a third number frees only the wrong one" with scenarios {
  at_desk(desk => {
    id = merged_codeshare(desk)
    correct(desk, id, "UA 428", at("21:50"))
    expect desk.delay("UA 428", ["23:00"]) == id and desk.delay("LH 9052", ["23:00"]) == id
    expect desk.delay("UA 482", ["23:00"]) != id
  })
}

test "a codeshare can't be moved to a day on which its other number is logged" with scenarios {
  at_desk(desk => {
    id = merged_codeshare(desk)
    _ = desk.delay("LH 9052", ["22:30"], nights_ago: 1)
    expect correct(desk, id, "UA 482", at("22:00", 1)) fails e
      and e.message
        == "LH 9052 already has a delay. To keep that one, log the missing times there, move the travelers, and have a supervisor delete this one."
  })
}

// Opens a delay that was due at 23:50, and one that Bo took to be due at 00:10, which is the next
// day.
fn across_midnight(desk: Desk, kept: FlightNumber, duplicate: FlightNumber) -> Seen<Pair> {
  kept_id = desk.delay(kept, ["01:00"], nights_ago: 1, due: "23:50", agent: desk.bo)
  pair(desk, kept_id, desk.delay(duplicate, ["01:00"], nights_ago: 1, due: "00:10", agent: desk.bo))
}

test "a merge across midnight leaves the next night's flight its own delay" with scenarios {
  at_desk(desk => {
    number: FlightNumber = each("UA 482", "LH 9052")
    seen = across_midnight(desk, "UA 482", number)
    desk.sue.send(Server.duplicates.merge(seen, :codeshare))
    expect desk.delay(number, ["01:00"], due: "23:50", agent: desk.bo) != seen.value.kept.id
    expect desk.delay(number, ["01:00"], nights_ago: 1, due: "23:50", agent: desk.bo)
      == seen.value.kept.id
  })
}

test "a merge can't move a number to a day on which it's logged" with scenarios {
  at_desk(desk => {
    seen = across_midnight(desk, "UA 482", "LH 9052")
    _ = desk.delay("LH 9052", ["01:00"], nights_ago: 2, due: "00:10", agent: desk.bo)
    why =
      "LH 9052 has another delay on this one's day. Check the schedules, or merge that one first."
    expect desk.sue.send(Server.duplicates.merge(seen, :codeshare)) fails e and e.message == why

    // If the number was mistyped, it doesn't move, so the merge is still on offer.
    kept_id = seen.value.kept.id
    expect desk.sue.send(Server.duplicates.candidates(kept_id))[0].preview is :merged(_)

    // But the duplicate's own codeshare would have to move, whatever the answer.
    other_id = desk.delay("IB 3", ["01:00"], nights_ago: 1, due: "00:10", agent: desk.bo)
    desk.sue.send(
      Server.duplicates.merge(pair(desk, other_id, seen.value.duplicate.id), :codeshare)
    )
    offered = desk.sue.send(Server.duplicates.candidates(kept_id))
    expect offered.map(it => it.preview) == [:refused(why)]
  })
}

test "a number that was logged twice is freed when it's corrected" with scenarios {
  at_desk(desk => {
    seen = across_midnight(desk, "UA 428", "UA 428")
    desk.sue.send(Server.duplicates.merge(seen, :codeshare))
    id = copy seen.value.kept.id
    expect desk.shown(id).other_numbers == []
    correct(desk, id, "UA 482", at("23:50", 1))
    expect desk.delay("UA 428", ["01:00"], nights_ago: 1, due: "23:50", agent: desk.bo) != id
  })
}

test "a codeshare is merged, though its agents named different cities for the time zone"
    with scenarios {
  at_desk(desk => {
    kept = desk.delay("UA 482", ["22:30"], origin: "BZN", zone: "America/Denver", agent: desk.bo)
    duplicate =
      desk.delay("LH 9052", ["22:30"], origin: "BZN", zone: "America/Boise", agent: desk.bo)
    desk.sue.send(Server.duplicates.merge(pair(desk, kept, duplicate), :codeshare))
    expect desk.shown(duplicate).id == kept and desk.steps(kept) == ["22:30 Crew bo"]
  })
}

test "a flight that was finished twice counts once when it's merged, and stays canceled"
    with scenarios {
  at_desk(desk => {
    id = desk.delay("UA 482", ["22:30"])
    ids = [
      desk.delay("AA 1", ["22:30"]),
      desk.canceled("BA 2", ["22:30"]),
      desk.canceled("IB 3", ["22:30"]),
    ]
    expect compared(desk, id).size == 2
    desk.sue.send(Server.duplicates.merge(pair(desk, ids[1], ids[2]), :codeshare))
    desk.sue.send(Server.duplicates.merge(pair(desk, ids[0], ids[1]), :codeshare))
    expect compared(desk, id) == [("AA 1", :canceled)] and desk.shown(ids[2]).id == ids[0]
  })
}

test "a merge is refused if it would lose something, or the screen is out of date" with scenarios {
  at_desk(desk => {
    (left, canceled) = (desk.departed("AA 1", ["22:30"], "22:40"), desk.canceled("BA 2", ["22:30"]))
    stale = pair(desk, left, desk.delay("IB 3", ["22:15"]))
    expect desk.ann.send(Server.duplicates.merge(stale, :codeshare)) fails e
      and e.kind is :forbidden
    _ = desk.delay("IB 3", ["22:20"])
    refusals = [
      (stale, "changed since"),
      (pair(desk, left, canceled), "ended differently"),
      (pair(desk, left, left), "already one delay"),
      (pair(desk, left, desk.delay("AA 1", ["22:30"], nights_ago: 1)), "within twelve hours"),
    ]
    for (seen, words) in refusals {
      expect desk.sue.send(Server.duplicates.merge(seen, :codeshare)) fails e
        and e.message.contains(words)
    }
  })
}

test "a merge can't bring in a time that's over a week after the schedule" with scenarios {
  at_desk(desk => {
    early = desk.delay("UA 482", ["23:30"], nights_ago: 7)
    id = desk.delay("LH 9052", ["23:30"], nights_ago: 7, due: "23:00", agent: desk.bo)
    if each(false, true) {
      desk.bo.send(Server.outcomes.record_departure(id, at("22:01")))
    } else {
      _ = desk.bo.send(Server.announcements.log(id, desk.heard("22:01"), is_date_confirmed: true))
    }

    expect desk.sue.send(Server.duplicates.merge(pair(desk, early, id), :codeshare)) fails e
      and e.message.contains("more than a week")
    desk.sue.send(Server.duplicates.merge(pair(desk, id, early), :codeshare))
    expect desk.shown(early).id == id
  })
}

test "a time that's logged during a merge isn't lost" with scenarios {
  set_time_limit(120s)
  at_desk(desk => {
    (kept, duplicate) = (desk.delay("UA 482", ["22:30"]), desk.delay("LH 9052", ["22:30"]))
    seen = pair(desk, kept, duplicate)
    (merging, _) = race(
      () => desk.sue.post_call(Server.duplicates.merge(seen, :codeshare)),
      () => desk.bo.post_call(Server.announcements.log(duplicate, desk.heard("23:00"))),
    )

    // If the new time came first, Sue hasn't seen it, and her merge is refused.
    expect desk.shown(duplicate).id == if merging.status() == 200 { kept } else { duplicate }
    expect merging.status() == 200 or merging.contains("changed since")
    expect desk.steps(duplicate) == ["22:30 Crew ann", "23:00 Crew bo"]
  })
}

test "a traveler who's added during a merge isn't lost" with scenarios {
  set_time_limit(120s)
  at_desk(desk => {
    (kept, duplicate) = (desk.delay("UA 482", ["22:30"]), desk.delay("LH 9052", ["22:30"]))
    seen = pair(desk, kept, duplicate)
    (merging, _) = race(
      () => desk.sue.post_call(Server.duplicates.merge(seen, :codeshare)),
      () => desk.bo.post_call(Server.travelers.add(duplicate, "Lind", "", at("04:00"))),
    )

    expect merging.status() == 200
    expect desk.ann.send(Server.travelers.list(kept)).map(it => it.name) == ["Lind"]
  })
}

// ## Mistyped numbers

test "a number isn't kept or freed until the supervisor says which it is" with scenarios {
  at_desk(desk => {
    (kept, slip) = (desk.delay("UA 482", ["23:00"]), desk.delay("UA 428", ["23:00"]))
    expect desk.sue.send(Server.duplicates.merge(pair(desk, kept, slip))) fails e
      and e.message == "Say whether UA 428 is a codeshare or was mistyped."
    expect desk.shown(slip).id == slip
  })
}

test "the real flight gets its own delay after a merge of its mistyped number, but not a codeshare"
    with scenarios, test_tabs {
  at_desk(desk => {
    (kept, slip) = (desk.delay("UA 482", ["23:00"]), desk.delay("UA 428", ["23:00"]))
    tab = desk.sue.open_tab("/duplicates")
    tab.click("Merge into UA 482")
    tab.type("The duplicate", "UA 428 to SFO, 22:00 on Sun 28 Feb")
    tab.click("Merge them")
    expect tab.is_visible("Say whether UA 428 is a codeshare or was mistyped.")
    expect tab.value("The duplicate") == slip

    is_mistyped = each(true, false)
    tab.click(
      if is_mistyped { "Mistyped, so free it for its real flight" } else { codeshare_label }
    )
    tab.click("Merge them")
    to_denver = FlightEntry { ..entry("UA 428"), destination: "DEN", scheduled: at("23:30") }
    logged = desk.bo.send(Server.announcements.open(to_denver, desk.heard("01:00")))
    tab.visit("/delays/{slip}")
    expect tab.texts(css("h1")) == ["UA 482 ORD → SFO"]
    if is_mistyped {
      expect logged.effect == :opened and desk.steps(kept) == ["23:00 Crew ann"]
      expect tab.is_visible("sue merged UA 428 into UA 482, and freed UA 428 as mistyped")
      expect not tab.has_text(css("hgroup"), "Also logged as")
    } else {
      expect desk.steps(kept) == ["23:00 Crew ann", "01:00⁺¹ Crew bo"]
      expect tab.is_visible("sue merged UA 428 into UA 482")
    }
  })
}

test "a mistyped number's links and codeshares still lead to the kept delay" with scenarios {
  at_desk(desk => {
    numbers: List<FlightNumber> = ["UA 482", "UA 428", "LH 9052", "UA 248"]
    ids = numbers.map(number => desk.delay(number, ["23:00"]))
    desk.sue.send(Server.duplicates.merge(pair(desk, ids[1], ids[2]), :codeshare))
    desk.sue.send(Server.duplicates.merge(pair(desk, ids[1], ids[3]), :mistyped))
    desk.sue.send(Server.duplicates.merge(pair(desk, ids[0], ids[1]), :mistyped))
    expect ids.all(id => desk.shown(id).id == ids[0])
    expect numbers.map(number => desk.delay(number, ["23:00"]) == ids[0])
      == [true, false, true, false]
  })
}

test "a mistyped number isn't in the way of a merge on a day when its real flight is logged"
    with scenarios {
  at_desk(desk => {
    seen = across_midnight(desk, "UA 482", "UA 428")
    real_id = desk.delay("UA 428", ["01:00"], nights_ago: 2, due: "00:10", agent: desk.bo)
    desk.sue.send(Server.duplicates.merge(seen, :mistyped))
    expect desk.delay("UA 428", ["01:00"], nights_ago: 2, due: "00:10", agent: desk.bo) == real_id
  })
}

test "a number that the kept delay has isn't asked about, and is never freed"
    with scenarios, test_tabs {
  at_desk(desk => {
    kept_id = desk.delay("UA 482", ["01:00"], nights_ago: 1, due: "23:50", agent: desk.bo)
    codeshare_id = desk.delay("LH 9052", ["01:00"], nights_ago: 1, due: "23:50", agent: desk.bo)
    desk.sue.send(Server.duplicates.merge(pair(desk, kept_id, codeshare_id), :codeshare))
    number: FlightNumber = each("UA 482", "LH 9052")
    duplicate_id = desk.delay(number, ["01:00"], nights_ago: 1, due: "00:10", agent: desk.bo)
    if each(true, false) {
      tab = desk.sue.open_tab("/delays/{kept_id}")
      for control in ["More", "Merge a duplicate into this"] { tab.click(control) }
      tab.type("The duplicate", "{number} to SFO, 00:10 on Sun 28 Feb")
      expect not tab.is_visible(codeshare_label)
      tab.click("Merge them")
    } else {
      desk.sue.send(Server.duplicates.merge(pair(desk, kept_id, duplicate_id), :mistyped))
    }

    expect desk.delay(number, ["01:00"], nights_ago: 1, due: "23:50", agent: desk.bo) == kept_id
    expect desk.sue.send(Server.history.list(kept_id))[1].deed == "merged {number} into UA 482"
  })
}

test "the answer about one duplicate isn't carried over to another" with scenarios, test_tabs {
  at_desk(desk => {
    numbers: List<FlightNumber> = ["UA 482", "UA 428", "LH 9052"]
    for number in numbers { _ = desk.delay(number, ["23:00"]) }
    tab = desk.sue.open_tab("/duplicates")
    tab.click("Merge into UA 482")
    tab.type("The duplicate", "LH 9052 to SFO, 22:00 on Sun 28 Feb")
    tab.click(codeshare_label)
    tab.type("The duplicate", "UA 428 to SFO, 22:00 on Sun 28 Feb")
    tab.click("Merge them")
    expect tab.is_visible("Say whether UA 428 is a codeshare or was mistyped.")
  })
}

test "a codeshare that was once mistyped is listed once" with scenarios {
  at_desk(desk => {
    numbers: List<FlightNumber> = ["UA 482", "LH 9052", "LH 9025"]
    ids = numbers.map(number => desk.delay(number, ["23:00"]))
    desk.sue.send(Server.duplicates.merge(pair(desk, ids[1], ids[2]), :mistyped))
    desk.sue.send(Server.duplicates.merge(pair(desk, ids[0], ids[1]), :codeshare))
    expect desk.shown(ids[0]).other_numbers == ["LH 9052"]
  })
}
