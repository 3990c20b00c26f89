// What has to be true of every screen. Sue's are used, since a supervisor's have the most on them.
import test_tabs { BrowserTab, css }
import server/scenarios
import ./desk { add_history, at, at_desk }
import ./travelers

const sections: List<(Text, Text)> = [
  ("Live", "Live delays"), ("Calls", "Calls"), ("Past", "Past flights"), ("Patterns", "Patterns"),
  ("Reasons", "Reasons"), ("Duplicates", "Possible duplicates"), ("People", "People"),
]

fn on_every_screen(look: fn(BrowserTab)) {
  at_desk(desk => {
    add_history(desk)
    delay_ids = [desk.delay("UA 482", ["22:30", "03:30"]), desk.canceled("UA 9", ["22:30"])]
    for id in delay_ids {
      desk.ann.send(Server.travelers.add(id, "Lind", "", at("04:00")))
    }

    tab = desk.sue.open_tab("/account")
    look(tab)
    for id in delay_ids {
      tab.visit("/delays/{id}")
      look(tab)
    }

    expect tab.texts(css(".shell > header nav a")) == sections.map(it => it.0)
    for (link, heading) in sections {
      tab.click(css("nav a", text: link))
      expect tab.texts(css("h1")) == [heading]
      expect tab.texts(css(".shell > header [aria-current]")) == [link]
      look(tab)
    }
  })
}

test "every link has an address, and the navigation leads to each section"
    with scenarios, test_tabs {
  on_every_screen(tab => { expect tab.texts(css("a:not([href])")) == [] })
}

test "every tooltip is on something that can take the focus" with scenarios, test_tabs {
  on_every_screen(tab => {
    expect tab.texts(css("[data-tip]:not(a):not(button):not([tabindex])")) == []
  })
}
