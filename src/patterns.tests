import test_tabs { css }
import server/scenarios
import ./desk { add_history, at_desk }

test "the patterns count each reason at each postponement" with scenarios, test_tabs {
  at_desk(desk => {
    tab = desk.ann.open_tab("/patterns")
    expect tab.is_visible("Patterns appear as delays finish.")
    add_history(desk)
    tab.reload()
    expect tab.texts(css("tbody .reason")) == ["Crew", "Weather"]
    expect tab.texts(css(".stage strong")) == ["3 of 5", "2 of 4", "1 of 1", "0 of 1", "1 of 1"]
    expect tab.texts(css(".stage small"))[..2] == ["Half left by +40 min", "Half left by +45 min"]
    tab.type("Spare minutes, by slider", "10")
    expect tab.texts(css(".stage strong")) == ["1 of 5", "1 of 4", "0 of 1", "0 of 1", "1 of 1"]
  })
}
