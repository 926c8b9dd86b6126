// Correcting when a bottle was collected, once its water has been promised or used.
import calls { Edit, Seen }
import tasks
import test_tabs { css }
import server/scenarios { TestClient, kill, start }
import ./account { signed_in }
import ./bottle_care
import ./deciding
import ./lab {
  Lab, add_method, bottle_details, edit_bottle, edit_method, facts, general, monday, open_lab,
  retime, saved_bottle, sunday, tuesday, wait_until,
}
import ./main { play }
import ./people { invited }
import ./request_rows { Status }
import ./requests
import ./testing

test "a missed test can't be started by making its bottle younger" with scenarios {
  play(() => {
    (lab, raj) = (open_lab(), invited("raj").0)
    wait_until(tuesday, "12:00")
    [first, second] =
      ["B1", "B2"].map(it => lab.log(it, 500, day: tuesday, clock: "04:30")) else never
    id = lab.ask(raj, lab.coli, day: tuesday)
    lab.accept(id, first)
    wait_until(tuesday, "13:30")
    lab.mei.send(Server.deciding.put_back(lab.ticket(id)))

    refusal = "Water from this bottle has been promised, so its collection time can't be made later. If the time is wrong, discard it and log it again under a new label."
    for _ in 0..2 {
      for chemist in [copy lab.mei, signed_in("admin")] {
        expect retime(chemist, first, tuesday, "07:30") fails e and e.message == refusal
      }

      kill()
      start([])
    }

    expect lab.accept(id, first) fails e and e.message.contains("had to start by Tue 2 Mar, 12:30")
    retime(lab.mei, second, tuesday, "07:30")
    expect "{saved_bottle(lab.mei, second).time_of_day}" == "07:30:00"
  })
}

type Ending = reopened | declined | canceled

test "a bottle can't be made younger however its promise ended, or by discarding it for a while"
    with scenarios {
  play(() => {
    (lab, raj) = (open_lab(), invited("raj").0)
    (bottle, id) = (lab.log("A", 500), lab.ask(raj, lab.coli))
    lab.accept(id, bottle)
    match each(Ending.reopened, :declined, :canceled) {
      :reopened => lab.mei.send(Server.deciding.put_back(lab.ticket(id)))
      :declined => lab.mei.send(Server.deciding.decline(lab.ticket(id), "No"))
      :canceled => raj.send(Server.testing.cancel(lab.ticket(id), ""))
    }

    lab.mei.send(Server.bottle_care.discard(Seen.of([lab.mark(bottle)])))
    lab.mei.send(Server.bottle_care.measure(Seen.of(lab.mark(bottle)), 500, ""))
    expect retime(lab.mei, bottle, monday, "12:00:00.001") fails e
      and e.message.contains("new label")

    // With none of its water promised or used, it may still go to an earlier day, but not back.
    retime(lab.mei, bottle, sunday, "13:00")
    expect retime(lab.mei, bottle, monday, "12:00") fails e and e.message.contains("new label")
  })
}

const warning = "Started past the sample's age limit"

// A bottle, and Raj's three requests.
data Bench { lab: Lab, raj: TestClient, bottle: Text, coli: Text, nitrate: Text, chlorine: Text }

// B3 is logged as collected at 09:00 on Tuesday. E. coli (8 hours) and Nitrate (48) were started at
// 13:00 and reported, and Chlorine (6) is accepted. It's now 13:30.
fn set_the_bench() -> Bench {
  (lab, raj) = (open_lab(nitrate_volume: 100), invited("raj").0)
  chlorine_method = add_method(lab.mei, "Chlorine", 100, general(6))
  wait_until(tuesday, "12:00")
  bottle = lab.log("B3", 500, day: tuesday, clock: "09:00")
  coli = lab.ask(raj, lab.coli, day: tuesday)
  nitrate = lab.ask(raj, lab.nitrate, day: tuesday)
  chlorine = lab.ask(raj, chlorine_method, day: tuesday)
  for id in [copy coli, copy nitrate, copy chlorine] { lab.accept(id, bottle) }

  seen = lab.ticket(coli)
  wait_until(tuesday, "12:59:59.999")  // The call takes a millisecond to arrive.
  lab.mei.send(Server.testing.start(seen))
  lab.start(nitrate)
  lab.report(coli, "12")
  lab.report(nitrate, "2.1")
  wait_until(tuesday, "13:30")
  Bench { lab, raj, bottle, coli, nitrate, chlorine }
}

test "a used bottle is corrected to an earlier time, and each of its requests goes by that"
    with scenarios, test_tabs {
  play(() => {
    Bench { lab, raj, bottle, coli, nitrate, chlorine } = set_the_bench()
    form = lab.mei.open_tab("/bottles/{bottle}")
    form.click("Correct")
    form.type("Time collected (Singapore)", "04:00")
    says_it_is_final = form.has_text(css("dialog"), "can't be undone")
    form.click("Save")
    expect form.texts(css("hgroup p")) == ["RO permeate, collected on Tue 2 Mar 2027, 04:00"]
    expect says_it_is_final and lab.level(bottle) == (200, 100, 200)

    line = "mei corrected bottle B3's collection time from Tue 2 Mar 2027, 09:00 to Tue 2 Mar 2027, 04:00"
    for tab in [raj.open_tab("/"), lab.mei.open_tab("/")] {
      expect facts(tab, coli)
        == ["100 mL", "8 hours", "9 h 0 min", "B3", "General", "Tue 2 Mar 2027, 04:00"]
      expect tab.texts(css(".result")) == ["12 CFU/100 mL"] and tab.is_visible(warning)
      expect tab.texts(css(".timeline p"))[4..] == [line]

      expect facts(tab, nitrate)
        == ["100 mL", "48 hours", "9 h 0 min", "B3", "General", "Tue 2 Mar 2027, 04:00"]
      expect tab.texts(css(".result")) == ["2.1 mg/L"] and not tab.is_visible(warning)
      expect tab.texts(css(".timeline p"))[4..] == [line]

      expect facts(tab, chlorine) == ["100 mL", "6 hours", "B3", "General", "Tue 2 Mar 2027, 04:00"]
      expect tab.is_visible("Missed") and tab.is_visible("Had to start by Tue 2 Mar, 10:00")
      expect tab.texts(css(".timeline p"))[2..] == [line] and not tab.is_visible(warning)
    }

    expect raj.open_tab("/").has_text(css(".request-card[href$='{coli}']"), warning)
    expect lab.start(chlorine) fails e and e.message.contains("had to start by Tue 2 Mar, 10:00")
  })
}

test "a test that began just at its limit is in time, and a longer limit doesn't clear a warning"
    with scenarios, test_tabs {
  play(() => {
    Bench { lab, raj, bottle, coli, .. } = set_the_bench()
    tab = raj.open_tab("/")
    retime(lab.mei, bottle, tuesday, "05:00")
    expect raj.send(Server.requests.one(coli)).request.age_at_start == 8h
    expect facts(tab, coli)
        == ["100 mL", "8 hours", "8 h 0 min", "B3", "General", "Tue 2 Mar 2027, 05:00"]
      and not tab.is_visible(warning)
    retime(lab.mei, bottle, tuesday, "04:59")
    tab.reload()
    expect facts(tab, coli)
        == ["100 mL", "8 hours", "8 h 1 min", "B3", "General", "Tue 2 Mar 2027, 04:59"]
      and tab.is_visible(warning)

    edit_method(signed_in("admin"), lab.coli, it => it.limits = general(24))
    lab.report(coli, "120")
    tab.reload()
    expect facts(tab, coli)
        == ["100 mL", "8 hours", "8 h 1 min", "B3", "General", "Tue 2 Mar 2027, 04:59"]
      and tab.is_visible(warning)
  })
}

test "a used bottle that's been made older keeps that time, its day and its point" with scenarios {
  play(() => {
    Bench { lab, bottle, .. } = set_the_bench()
    retime(lab.mei, bottle, tuesday, "04:00")
    before = lab.mei.send(Server.bottle_care.one(bottle))
    expect retime(lab.mei, bottle, tuesday, "09:00") fails e and e.message.contains("new label")

    refusal = "Water from this bottle has been promised or used, so its sampling point and its day can't be changed."
    expect retime(lab.mei, bottle, monday, "23:00") fails e and e.message == refusal
    expect edit_bottle(lab.mei, bottle, it => it.point_id = lab.outlet) fails e
      and e.message == refusal
    after = lab.mei.send(Server.bottle_care.one(bottle))
    expect (after.details, after.history, after.requests)
      == (before.details, before.history, before.requests)
  })
}

test "a start that races a correction is refused, or else has the warning" with scenarios {
  play(() => {
    Bench { lab, raj, bottle, chlorine, .. } = set_the_bench()
    was = saved_bottle(lab.mei, bottle)
    older = Edit.of(was, bottle_details("B3", lab.permeate, tuesday, "04:00", 500))
    steps = [
      invited("arun", :chemist).0.new_call(Server.testing.start(lab.ticket(chlorine))),
      lab.mei.new_call(Server.bottle_care.correct(bottle, older)),
    ]
    simulate(only: [], () => {
      [starting, correcting] = tasks.map_index(2, i => steps[i].send().status()) else never
      expect correcting == 200 and starting < 500
      shown = raj.send(Server.requests.one(chlorine)).request
      expect shown.status == if starting == 200 { Status.running } else { :missed }
      expect shown.was_started_late == (starting == 200)
    })
  })
}

type Outcome = running | reported | canceled

test "each screen that shows a test that began late has its warning, and no other test has one"
    with scenarios, test_tabs {
  play(() => {
    Bench { lab, raj, bottle, coli, chlorine, .. } = set_the_bench()
    outcome = each(Outcome.running, :reported, :canceled)
    lab.start(chlorine)
    match outcome {
      :running => {}
      :reported => lab.report(chlorine, "0.3")
      :canceled => raj.send(Server.testing.cancel(lab.ticket(chlorine), ""))
    }

    retime(lab.mei, bottle, tuesday, "06:00")  // That's too old for Chlorine alone.
    (plant, bench) = (raj.open_tab("/"), lab.mei.open_tab("/"))
    card = css(".request-card[href$='{chlorine}'] .late")
    expect plant.texts(card) == [warning] and plant.count(css(".late")) == 1
    expect bench.count(card) == if outcome is :running { 1 } else { 0 }  // It lists what's open.
    bench.visit("/bottles/{bottle}")
    expect bench.texts(card) == [warning] and bench.count(css(".late")) == 1
    for tab in [plant, bench] {
      tab.visit("/requests")
      expect tab.texts(css("tbody tr:first-child :is(strong, .late)")) == ["Chlorine", warning]
      expect tab.count(css(".late")) == 1
      expect facts(tab, chlorine)[1..3] == ["6 hours", "7 h 30 min"] and tab.is_visible(warning)
      expect facts(tab, coli)[1..3] == ["8 hours", "7 h 0 min"] and not tab.is_visible(warning)
    }
  })
}

test "only a new time, and only for a request that has the bottle's water, adds to its history"
    with scenarios, test_tabs {
  play(() => {
    lab = open_lab()
    (bottle, other) = (lab.log("A", 900), lab.log("B", 900))
    tab = lab.mei.open_tab("/bottles/{bottle}")
    tab.click("Correct")
    expect not tab.has_text(css("dialog"), "can't be undone")

    ids = [copy lab.coli, copy lab.nitrate, copy lab.ndma].map(it => lab.ask(lab.mei, it))
    lab.accept(ids[0], bottle)
    lab.accept(ids[1], other)
    lab.accept(ids[2], bottle)
    lab.mei.send(Server.deciding.put_back(lab.ticket(ids[2])))
    edit_bottle(lab.mei, bottle, it => it.shelf = "")
    expect ids.map(id => lab.ticket(id).value.revision) == [2, 2, 3]
    retime(lab.mei, bottle, monday, "00:00")
    expect ids.map(id => lab.ticket(id).value.revision) == [3, 2, 3]
  })
}

test "a discarded bottle is corrected to an earlier time, and its old result resurfaces"
    with scenarios, test_tabs {
  play(() => {
    Bench { lab, raj, bottle, chlorine, .. } = set_the_bench()
    lab.mei.send(Server.deciding.decline(lab.ticket(chlorine), "No"))
    lab.mei.send(Server.bottle_care.discard(Seen.of([lab.mark(bottle)])))
    for _ in 0..6 {
      lab.mei.send(Server.deciding.decline(lab.ticket(lab.ask(raj, lab.ndma)), "No"))
    }

    tab = raj.open_tab("/")
    expect not tab.is_visible("E. coli")

    form = lab.mei.open_tab("/bottles/{bottle}")
    form.click("Correct")
    expect form.texts(css("dialog label")) == ["Time collected (Singapore)"]
    form.type("Time collected (Singapore)", "04:00")
    form.click("Save")
    expect form.is_visible("Discarded") and lab.level(bottle) == (0, 0, 200)
    tab.reload()
    expect tab.texts(css(".request-card strong"))[0] == "E. coli" and tab.is_visible(warning)
  })
}
