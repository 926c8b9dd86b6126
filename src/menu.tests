// The links in the menu.
import test_tabs { css }
import server/scenarios
import ./lab { open_lab }
import ./main { play }
import ./people { invited }
import ./roles { Role }

// A new link in the menu has to be added here.
table heading_of(link: Str, role: Role) -> Str {
  "Desk"     | :operator => "Your follow-up tests"
  "Desk"     | _         => "Follow-up desk"
  "Ask"      | _         => "Ask for a test"
  "Requests" | _         => "Requests"
  "Bottles"  | _         => "Bottles"
  "Kinds"    | _         => "Kinds of bottle"
  "Tests"    | _         => "Tests"
  "Points"   | _         => "Sampling points"
  "People"   | _         => "People"
  _          | _         => "(not listed)"
}

test "every link in the menu opens its screen, from every screen, for each role"
    with scenarios, test_tabs {
  set_time_limit(5m)
  play(() => {
    (lab, role) = (open_lab(), Role.all[each(0..Role.all.size)])
    person = invited("ann", role).0
    var screens: List<Text> = ["/", "/ask", "/requests", "/account"]
    screens.push("/requests/{lab.ask(person, lab.ndma)}")
    if role is not :operator {
      screens.extend(["/bottles", "/kinds", "/tests", "/points", "/people"])
      screens.push("/bottles/{lab.log("A", 500)}")
    }

    tab = person.open_tab("/")
    tab.resize(each(1280, 390), 800)
    links = tab.texts(css("header nav a"))
    expect links.size == if role is :operator { 3 } else { 8 }
    for screen in screens {
      tab.visit(screen)
      for link in links {
        tab.click(css("header nav a", text: link))
        expect tab.texts(css("h1")) == [heading_of(link, role)]
        expect tab.texts(css("header nav [aria-current=page]")) == [link]
        if tab.address() != screen { tab.back() }
        expect tab.address() == screen
      }
    }
  })
}
