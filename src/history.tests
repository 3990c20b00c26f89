import test_tabs { css }
import server/scenarios
import ./announcements
import ./desk { at_desk }

test "the history says who did what, newest first" with scenarios, test_tabs {
  at_desk(desk => {
    id = desk.delay("UA 482", ["22:30"])
    _ = desk.bo.send(Server.announcements.log(id, desk.heard("22:30", "Weather")))
    _ = desk.departed("UA 482", ["23:00"], "00:10")
    _ = desk.canceled("AA 1", ["22:45"])
    tab = desk.sue.open_tab("/delays/{id}")
    tab.click("Reopen")
    expect tab.texts(css(".history p")) == [
      "sue reopened it",
      "ann recorded the departure at 00:10⁺¹",
      "ann logged 23:00 for Crew",
      "bo also heard 22:30 for Weather",
      "ann logged 22:30 for Crew",
    ]
  })
}
