import test_tabs { css }
import server/scenarios
import ./lab { open_lab }
import ./main { play }
import ./people { invited }
import ./testing

test "requests are listed newest first, 25 to a page" with scenarios, test_tabs {
  play(() => {
    (lab, raj) = (open_lab(), invited("raj").0)
    for day in 1..=26 { _ = lab.ask(raj, lab.ndma, day: "2027-02-{day.zero_pad(2)}") }

    tab = raj.open_tab("/requests")
    day_cells = css("tbody td:nth-child(2) small")
    days = tab.texts(day_cells)
    expect (days[0], days[24]) == ("Fri 26 Feb 2027", "Tue 2 Feb 2027")
    expect days.map(day => day.words().list()[1].to_int() else never)
      == List.filled_by(25, i => 26 - i)
    tab.click("Next page")
    expect tab.texts(day_cells) == ["Mon 1 Feb 2027"]
  })
}

test "requests are sorted by status in the order of their stages" with scenarios, test_tabs {
  play(() => {
    (lab, raj) = (open_lab(), invited("raj").0)
    bottle = lab.log("A", 900)
    raj.send(Server.testing.cancel(lab.ticket(lab.ask(raj, lab.ndma)), ""))
    _ = lab.ask(raj, lab.coli)
    nitrate = lab.ask(raj, lab.nitrate)
    lab.accept(nitrate, bottle)
    lab.start(nitrate)
    lab.report(nitrate, "2.1")
    lab.accept(lab.ask(raj, lab.ndma), bottle)

    tab = raj.open_tab("/requests")
    expect tab.texts(css("tbody .badge")) == ["Accepted", "Reported", "Waiting", "Canceled"]
    tab.click(css("thead button", text: "Status"))
    expect tab.texts(css("tbody .badge")) == ["Waiting", "Accepted", "Reported", "Canceled"]
  })
}
