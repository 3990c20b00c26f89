import test_tabs { BrowserTab, css }
import server/scenarios { wait }
import ./desk { at_desk, screen_of }

// How high each element that a selector finds is drawn, in whole pixels.
fn heights(tab: BrowserTab, selector: Str) -> List<Int> {
  tab.bounding_boxes(css(selector)).map(box => box.height.round().to_int_clamped(0, 10_000))
}

test "the board lists the live delays, with the earliest promise first" with scenarios, test_tabs {
  at_desk(desk => {
    tab = desk.bo.open_tab("/")
    expect tab.has_text(css("main"), "A quiet night.")
    _ = desk.delay("UA 482", ["22:30", "03:45"])
    _ = desk.delay("AA 90", ["02:40"], "Weather")
    wait(2s)
    expect tab.texts(css(".board h2")) == ["AA 90", "UA 482"]
    expect tab.texts(css(".board .clock")) == ["02:40⁺¹", "03:45⁺¹"]
    expect tab.texts(css(".lateness")) == ["22:00 · 4 h 40 late", "22:00 · 5 h 45 late"]
    expect tab.texts(css(".stage span"))
      == ["Weather", "1st postponement", "Crew", "2nd postponement"]
    expect tab.texts(css(".countdown")) == ["Overdue by 20 min", "Due in 45 min"]
    wait(2m)
    expect tab.texts(css(".countdown")) == ["Overdue by 22 min", "Due in 43 min"]
  })
}

test "the Live link leads back to the board" with scenarios, test_tabs {
  at_desk(desk => {
    tab = desk.bo.open_tab("/delays/{desk.delay("UA 482", ["22:30"])}")
    tab.click("Live")
    expect tab.texts(css(".board h2")) == ["UA 482"]
  })
}

test "each tread is as high as its promise is late" with scenarios, test_tabs {
  set_time_limit(120s)
  at_desk(desk => {
    tab = desk.bo.open_tab("/delays/{desk.delay("UA 482", ["22:30", "23:30", "00:00"])}")
    expect tab.texts(css(".staircase .clock")) == ["22:00", "22:30", "23:30", "00:00⁺¹"]
    expect tab.texts(css(".staircase .rise")) == ["+30 min", "+1 h", "+30 min"]

    // The plot is 176 pixels high, and the schedule's tread is only a line.
    expect heights(tab, ".staircase .tread") == [3, 44, 132, 176]
  })
}

test "a finished delay's staircase ends at its departure, or never" with scenarios, test_tabs {
  at_desk(desk => {
    left = screen_of(desk.ann, desk.departed("UA 482", ["22:30", "02:50"], "02:40"))
    expect left.texts(css(".staircase .rise")) == ["+30 min", "+4 h 20", "−10 min"]
    expect left.is_visible("Departed at 02:40⁺¹, 4 h 40 late, after 2 postponements.")
    canceled = screen_of(desk.ann, desk.canceled("DL 9", ["23:30"]))
    expect canceled.texts(css(".staircase .clock")) == ["22:00", "23:30", "Never"]
    expect canceled.is_visible("Canceled after 1 postponement.")
  })
}
