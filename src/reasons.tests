import test_tabs { css }
import server/scenarios
import ./account { joined, signed_in }
import ./main { play }

test "a supervisor adds, rewords and retires reasons" with scenarios, test_tabs {
  play(() => {
    tab = signed_in("admin").open_tab("/reasons")
    for name in ["Weather", "Crew"] {
      tab.click("Add a reason")
      tab.type("Name", name)
      tab.click("Add")
    }

    expect tab.texts(css("tbody .reason")) == ["Crew", "Weather"]
    tab.click("Change Crew")
    tab.click("Edit")
    tab.type("Name", " WEATHER")
    tab.click("Save")
    expect tab.is_visible("There's already a reason with that name.")
    tab.type("Name", "Crew hours")
    tab.click("Save")
    tab.click("Change Weather")
    tab.click("Retire")
    expect tab.texts(css("tbody .reason")) == ["Crew hours", "Weather"]
    offered = joined("ann").send(Server.reasons.choices())
    expect offered.map(reason => copy reason.wording.name) == ["Crew hours"]
  })
}

test "the usual reasons are added once, however often they're asked for" with scenarios {
  play(() => {
    admin = signed_in("admin")
    _ = admin.send(Server.reasons.add(Wording { name: "weather", hint: "" }))
    admin.send(Server.reasons.add_usual())
    admin.send(Server.reasons.add_usual())
    expect admin.send(Server.reasons.list()).size == 6
  })
}
