import calls { Edit }
import test_tabs { css }
import server/scenarios
import ./announcements
import ./corrections
import ./desk { at_desk }

test "the history says who did what, newest first" with scenarios, test_tabs {
  at_desk(desk => {
    id = desk.delay("UA 482", ["22:30"])
    _ = desk.bo.send(Server.announcements.log(id, desk.heard("22:30", "Weather")))
    _ = desk.departed("UA 482", ["23:00"], "00:10")
    _ = desk.canceled("AA 1", ["22:45"])
    tab = desk.sue.open_tab("/delays/{id}")
    tab.click("Reopen")
    expect tab.texts(css(".history p")) == [
      "sue reopened it",
      "ann recorded the departure at 00:10⁺¹",
      "ann logged 23:00 for Crew",
      "bo also heard 22:30 for Weather",
      "ann logged 22:30 for Crew",
    ]
  })
}

test "a step that joins another is recorded with the reason that stands" with scenarios {
  at_desk(desk => {
    id = desk.delay("UA 482", ["22:30", "22:50"])
    change = Edit.of(desk.heard("22:50"), desk.heard("22:30", "Weather"))
    _ = desk.bo.send(Server.corrections.correct_step(id, desk.shown(id).steps[1].promised, change))
    expect desk.steps(id) == ["22:30 Crew ann"]
    expect desk.bo.send(Server.history.list(id))[0].deed
      == "corrected 22:50 for Crew to 22:30 for Crew"
  })
}
