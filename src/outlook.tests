import calls { Seen }
import test_tabs { css }
import server/scenarios { becomes_true }
import ./announcements
import ./desk { add_history, at_desk, compared }
import ./outcomes

test "a delay is compared with the finished flights that reached its stage for its reason"
    with scenarios {
  at_desk(desk => {
    add_history(desk)
    _ = desk.delay("DL 3", ["22:30", "23:00"])
    expect compared(desk, desk.delay("UA 482", ["22:30", "03:30"]))
      == [("AA 1", :left(10)), ("AA 2", :left(130)), ("AA 3", :canceled), ("AA 4", :left(45))]
    expect compared(desk, desk.delay("UA 482", ["04:00"])) == [("AA 2", :left(30))]
    _ = desk.delay("UA 9", ["22:30"])
    expect compared(desk, desk.delay("UA 9", ["23:30"], "Weather")) == [("DL 2", :left(0))]
  })
}

test "a flight counts once however many heard it, and not at all while it's reopened"
    with scenarios {
  at_desk(desk => {
    (id, past) = (desk.delay("UA 482", ["22:30"]), desk.delay("AA 1", ["22:30", "23:00"]))
    _ = desk.bo.send(Server.announcements.log(past, desk.heard("22:30")))
    for _ in 0..2 {
      expect compared(desk, id).is_empty()
      desk.ann.send(Server.outcomes.record_cancellation(past))
      expect compared(desk, id) == [("AA 1", :canceled)]
      desk.sue.send(Server.outcomes.reopen(Seen.of(desk.shown(past))))
    }
  })
}

// ## Through the page

test "the count and its chart follow the spare minutes" with scenarios, test_tabs {
  at_desk(desk => {
    add_history(desk)
    tab = desk.bo.open_tab("/delays/{desk.delay("UA 482", ["22:30", "03:30"])}")
    for (spare, count) in [
      ("9", "0 of 4"), ("44", "1 of 4"), ("9000000000000000", "3 of 4"), ("45", "2 of 4"),
    ] {
      tab.type("Spare minutes", spare)
      tab.press("enter")
      expect tab.texts(css(".headline strong")) == [count]
    }

    expect tab.texts(css(".legend li")) == ["2 in time", "1 too late", "1 canceled"]
    expect tab.name_of(css(".brick.too_late")) == "AA 2, Feb 28, 2027: left +2 h 10"
    expect tab.count(css(".brick.in_time")) == 2 and tab.count(css(".brick.canceled")) == 1

    // Each bin is ten minutes wide, after a first one for the flights that kept their promise.
    for bin in [2, 6, 14] {
      expect tab.count(css(".bins .bin:nth-child({bin}) .brick")) == 1
    }

    // The deadline is 55 minutes along a scale of 260.
    expect tab.attribute(css(".deadline"), "style")?.contains("21.2%") == true
    expect tab.texts(css(".outlook dd")) == ["+45 min", "Not reached", "1 of 4"]
    expect tab.has_text(
      css(".outlook"),
      "Of the 3 that had no further postponement, 2 left in time.",
    )
    expect tab.texts(css(".typical .clock")) == ["04:15⁺¹"]
    tab.click("List these flights")
    expect tab.texts(css(".outlook tbody a")) == ["AA 1", "AA 4", "AA 2", "AA 3"]
  })
}

test "the lowest number that can be typed doesn't blank the count" with scenarios, test_tabs {
  at_desk(desk => {
    add_history(desk)
    tab = desk.bo.open_tab("/delays/{desk.delay("UA 482", ["22:30", "03:30"])}")
    tab.type("Spare minutes", "{Int.min_value()}")
    tab.press("enter")
    expect tab.texts(css(".headline strong")) == ["0 of 4"]
  })
}

test "the keyboard can find out why a figure isn't reached" with scenarios, test_tabs {
  at_desk(desk => {
    add_history(desk)
    tab = desk.bo.open_tab("/delays/{desk.delay("UA 482", ["22:30", "03:30"])}")
    tab.press_in("Spare minutes, by slider", "tab")
    expect tab.is_focused(css("dd", text: "Not reached"))
  })
}

test "a delay with nothing to compare says so, until a colleague finishes one"
    with scenarios, test_tabs {
  at_desk(desk => {
    tab = desk.bo.open_tab("/delays/{desk.delay("UA 482", ["02:30"])}")
    expect tab.has_text(css(".outlook"), "No finished flight has had its 1st postponement for Crew")
    _ = desk.canceled("AA 1", ["22:30"])
    expect becomes_true(5s, () => tab.texts(css(".headline strong")) == ["0 of 1"])
    expect tab.has_text(css(".outlook"), "The promised time passed 30 min ago")
  })
}
