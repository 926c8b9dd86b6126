import test_tabs { css }
import server/scenarios
import ./deciding
import ./account { signed_in }
import ./lab {
  Lab, add_kind, bottle_details, date, edit_bottle, edit_kind, edit_of, monday, open_lab, retime,
  saved_bottle, set_kind, sunday,
}
import ./main { play }
import ./records { general_id }

test "a bottle's screen accounts for all of its water, after a spill too"
    with scenarios, test_tabs {
  play(() => {
    lab = open_lab()
    (bottle, coli) = (lab.log("A", 1000), lab.ask(lab.mei, lab.coli))
    lab.accept(coli, bottle)
    lab.start(coli)
    lab.accept(lab.ask(lab.mei, lab.nitrate), bottle)
    tab = lab.mei.open_tab("/bottles")
    expect tab.is_visible("700 mL") and tab.is_visible("200 mL") and tab.is_visible("3 tests")
    expect tab.count(css(".gauge .promised[style*='20%'] + .free[style*='70%']")) == 1
    tab.click(css("a.row-link"))
    expect tab.texts(css(".good-for .badge")) == ["E. coli", "NDMA", "Nitrate"]

    tab.click("Measure")
    tab.type("In the bottle now (mL)", "199")
    tab.click("Save")
    expect tab.has_text(css("dialog"), "200 mL of bottle A is promised.")
    tab.type("In the bottle now (mL)", "901")
    tab.click("Save")
    expect tab.has_text(css("dialog"), "It can't hold more than 900 mL.")
    tab.type("In the bottle now (mL)", "350")
    tab.type("What happened?", "Spilled")
    tab.click("Save")
    expect tab.texts(css(".water .result")) == ["350 mL left of 1,000 mL"]
    expect tab.texts(css(".water dd")) == ["150 mL", "200 mL", "100 mL", "550 mL"]
    expect tab.count(css("rect.free[y='109'][height='15'] + rect.promised[y='124'][height='20']"))
      == 1
    expect tab.texts(css(".good-for .badge")) == ["E. coli"]
    expect tab.texts(css(".request-card .badge")) == ["Running", "Accepted"]
    expect tab.texts(css(".timeline p"))[2..] == [
      "mei started E. coli for mei, using 100 mL",
      "mei accepted Nitrate for mei, promising 200 mL",
      "mei measured 350 mL, where the log had 900 mL: Spilled",
    ]
  })
}

test "a measurement is refused if a test has taken water since it was begun" with scenarios {
  play(() => {
    lab = open_lab()
    (bottle, id) = (lab.log("A", 1000), lab.ask(lab.mei, lab.nitrate))
    lab.accept(id, bottle)
    seen = Seen.of(lab.mark(bottle))
    lab.start(id)
    expect lab.mei.send(Server.bottle_care.measure(seen, 700, "")) fails e
      and e.code == "changed_elsewhere"
  })
}

test "a bottle can be corrected, but not made fresher or smaller than its promises"
    with scenarios, test_tabs {
  play(() => {
    lab = open_lab()
    bottle = lab.log("A", 100)
    tab = lab.mei.open_tab("/bottles/{bottle}")
    tab.click("Correct")
    tab.type("Volume kept (mL)", "1000")
    tab.type("Time collected (Singapore)", "11:00")
    tab.click("Save")
    expect tab.texts(css(".timeline p"))[1]
      == "mei changed its collection time from Mon 1 Mar 2027, 12:00 to Mon 1 Mar 2027, 11:00, and its volume from 100 mL to 1,000 mL"

    lab.accept(lab.ask(lab.mei, lab.nitrate), bottle)
    expect retime(lab.mei, bottle, monday, "12:00") fails e
      and e.message.contains("its collection time can't be made later")
    expect edit_bottle(lab.mei, bottle, it => it.point_id = lab.outlet) fails e
      and e.message.contains("its sampling point and its day can't be changed")

    _ = lab.log("B", 100)
    expect edit_bottle(lab.mei, bottle, it => it.label = "b") fails e
      and e.message == "Another bottle has that label."
    expect edit_bottle(lab.mei, bottle, it => it.volume = 199) fails e
      and e.message == "200 mL has already been promised or used."

    lab.mei.send(Server.bottle_care.measure(Seen.of(lab.mark(bottle)), 300, ""))
    expect edit_bottle(lab.mei, bottle, it => it.volume = 2000) fails e
      and e.message.contains("measure it again")
  })
}

test "bottles are discarded together, unless one is promised, and can be brought back"
    with scenarios, test_tabs {
  play(() => {
    lab = open_lab()
    (bottle, _) = (lab.log("A", 600), lab.log("B", 300, day: sunday))
    id = lab.ask(lab.mei, lab.nitrate)
    terms = lab.terms(id, bottle)
    lab.accept(id, bottle)
    tab = lab.mei.open_tab("/bottles")
    tab.click(css("thead input"))
    tab.click("Discard 2 bottles")
    expect tab.is_visible("No request that's waiting could use this water.")
    tab.click("Yes, discard")
    expect tab.has_text(css("body"), "200 mL of bottle A is promised.")
    expect tab.texts(css("tbody strong")) == ["A", "B"]

    lab.mei.send(Server.deciding.put_back(lab.ticket(id)))
    tab.reload()
    tab.click(css("thead input"))
    tab.click("Discard 2 bottles")
    expect tab.is_visible("A request that's waiting could still use this water.")
    tab.click("Yes, discard")
    expect tab.is_visible("There are no bottles here.")
    expect lab.mei.send(Server.deciding.accept(terms)) fails e
      and e.message == "Bottle A has been discarded."
    tab.click("Discarded")
    expect tab.texts(css("tbody strong")) == ["A", "B"]

    tab.visit("/bottles/{bottle}")
    expect tab.texts(css(".water dd")) == ["0 mL", "0 mL", "0 mL", "600 mL"]
    tab.click("It's still here")
    tab.type("In the bottle now (mL)", "600")
    tab.click("Save")
    expect lab.level(bottle) == (600, 0, 0)
  })
}

test "a correction can't put a bottle's collection in the future" with scenarios {
  play(() => {
    lab = open_lab()
    bottle = lab.log("A", 600)
    for (day, clock) in [(monday, "17:01"), ("2027-03-02", "12:00"), ("9999-12-31", "23:59")] {
      expect retime(lab.mei, bottle, day, clock) fails e
        and e.message == "That's in the future. In Singapore it's now Mon 1 Mar, 17:00."
    }

    retime(lab.mei, bottle, monday, "17:00")
    expect saved_bottle(lab.mei, bottle) == bottle_details("A", lab.permeate, monday, "17:00", 600)
  })
}

test "a bottle isn't discarded if it has been measured or asked for since it was seen"
    with scenarios {
  play(() => {
    lab = open_lab()
    (bottle, is_asked_for) = (lab.log("A", 600), each(true, false))
    mark = lab.mark(bottle)
    if is_asked_for {
      _ = lab.ask(lab.mei, lab.nitrate)
    } else {
      lab.mei.send(Server.bottle_care.measure(Seen.of(mark), 550, ""))
    }

    expect lab.mei.send(Server.bottle_care.discard(Seen.of([mark]))) fails e
      and e.code == "changed_elsewhere"
    expect lab.level(bottle) == (if is_asked_for { 600 } else { 550 }, 0, 0)
  })
}

test "a correction from a form that's out of date doesn't undo another" with scenarios {
  play(() => {
    lab = open_lab()
    bottle = lab.log("A", 600)
    was = saved_bottle(lab.mei, bottle)
    (older, larger) = (
      bottle_details("A", lab.permeate, monday, "06:00", 600),
      BottleDetails { ..was, volume: 700 },
    )
    _ = lab.mei.send(Server.bottle_care.correct(bottle, Edit.of(was, older)))
    expect lab.mei.send(Server.bottle_care.correct(bottle, Edit.of(was, larger))) fails e
      and e.code == "changed_elsewhere"
    expect saved_bottle(lab.mei, bottle) == older
  })
}

test "a bottle can be measured down to just what it has promised" with scenarios {
  play(() => {
    lab = open_lab()
    (bottle, id) = (lab.log("A", 600), lab.ask(lab.mei, lab.nitrate))
    lab.accept(id, bottle)
    lab.mei.send(Server.bottle_care.measure(Seen.of(lab.mark(bottle)), 200, "Spilled"))
    lab.start(id)
    expect lab.level(bottle) == (0, 0, 200)
  })
}

test "a discarded bottle keeps its label, and isn't brought back by a correction" with scenarios {
  play(() => {
    lab = open_lab()
    bottle = lab.log("A", 600)
    lab.mei.send(Server.bottle_care.discard(Seen.of([lab.mark(bottle)])))
    expect lab.log("a", 600) fails e and e.message == "Another bottle has that label."
    expect edit_bottle(lab.mei, bottle, it => it.shelf = "Fridge 2") fails e
      and e.message == only_earlier
  })
}

const only_earlier =
  "Bottle A has been discarded. Only its time can be corrected, to an earlier one on the same day."

test "a discarded bottle only takes an earlier time on its own day, even if it was never promised"
    with scenarios {
  play(() => {
    lab = open_lab()
    bottle = lab.log("A", 600)
    was = saved_bottle(lab.mei, bottle)
    lab.mei.send(Server.bottle_care.discard(Seen.of([lab.mark(bottle)])))
    earlier = bottle_details("A", lab.permeate, monday, "11:59:59.999", 600)
    for varied in variations(lab, was) + [BottleDetails { ..earlier, label: "B" }] {
      expect edit_bottle(lab.mei, bottle, it => it = varied) fails e and e.message == only_earlier
    }

    edit_bottle(lab.mei, bottle, it => it = earlier)
    page = lab.mei.send(Server.bottle_care.one(bottle))
    expect page.details == earlier and page.listed.bottle.is_discarded
    expect lab.level(bottle) == (0, 0, 0)
  })
}

test "a bottle may stay at a retired point, but not move to one, or to none" with scenarios {
  play(() => {
    lab = open_lab()
    bottle = lab.log("A", 600)
    lab.retire_point(lab.permeate)
    lab.retire_point(lab.outlet)
    refusals: [(Str, Str)] = [
      (lab.outlet, "UV outlet is no longer sampled."),
      ("nothing", "There's no such sampling point."),
    ]
    for (point_id, refusal) in refusals {
      expect edit_bottle(lab.mei, bottle, it => it.point_id = point_id) fails e
        and e.message == refusal
    }

    reshelved = edit_of(saved_bottle(lab.mei, bottle), it => it.shelf = "Fridge 2")
    expect lab.mei.send(Server.bottle_care.correct(bottle, reshelved)).shelf == "Fridge 2"
  })
}

test "a bottle's kind is corrected until it's first promised" with scenarios, test_tabs {
  play(() => {
    lab = open_lab()
    plain = add_kind(lab.mei, "Plain")
    (bottle, id) = (lab.log("A", 600, kind_id: plain), lab.ask(lab.mei, lab.nitrate))
    tab = lab.mei.open_tab("/bottles/{bottle}")
    tab.click("Correct")
    tab.type("Kind of bottle", "General")
    tab.click("Save")
    expect tab.texts(css(".timeline p"))[1] == "mei changed its kind from Plain to General"

    lab.accept(id, bottle)
    if each(true, false) { lab.mei.send(Server.deciding.put_back(lab.ticket(id))) }
    for chemist in [copy lab.mei, signed_in("admin")] {
      expect set_kind(chemist, bottle, plain) fails e
        and e.message
          == "Water from this bottle has been promised, so its kind can't be changed. If the kind is wrong, discard it and log it again under a new label."
    }
  })
}

test "a bottle may keep a retired kind, but not be given one" with scenarios, test_tabs {
  play(() => {
    lab = open_lab()
    (bottle, plain) = (lab.log("A", 600), add_kind(lab.mei, "Plain"))
    for id in [Text(general_id), copy plain] { edit_kind(lab.mei, id, it => it.is_retired = true) }
    expect set_kind(lab.mei, bottle, plain) fails e
      and e.message == "The kind Plain has been retired."

    tab = lab.mei.open_tab("/bottles/{bottle}")
    tab.click("Correct")
    tab.type("Where it's stored", "Fridge 2")
    tab.click("Save")
    expect tab.texts(css("aside dd")) == ["General", "5 h 0 min", "Fridge 2"]
  })
}

test "a chemist who finds more than was logged, after a loss, isn't sent round in a circle"
    with scenarios {
  play(() => {
    lab = open_lab()
    bottle = lab.log("A", 500)
    lab.mei.send(Server.bottle_care.measure(Seen.of(lab.mark(bottle)), 400, "Routine work"))
    expect lab.mei.send(Server.bottle_care.measure(Seen.of(lab.mark(bottle)), 900, "")) fails e
      and e.message.contains("first measure it as 500 mL")
    expect edit_bottle(lab.mei, bottle, it => it.volume = 1000) fails e
      and e.message.contains("first measure it as 500 mL")
  })
}

type Mishap = nothing | spilled | discarded

// Gives the 1,200 of "first measure it as 1,200 mL".
fn advised_measurement(refusal: Str) -> Int? {
  advice = try refusal.cut_text("first measure it as ").1
  advice.cut(' ').0.replace(",", "").to_int()
}

test "doing what the refusal says mends a volume that was logged too low, whatever came before"
    with scenarios {
  play(() => {
    lab = open_lab()
    (bottle, used, mishap) =
      (lab.log("A", each(200, 1500)), each(0, 200), each(Mishap.nothing, :spilled, :discarded))
    if used > 0 {
      id = lab.ask(lab.mei, lab.nitrate)
      lab.accept(id, bottle)
      lab.start(id)
    }

    mark = lab.mark(bottle)
    match mishap {
      :nothing => {}
      :spilled => lab.mei.send(Server.bottle_care.measure(Seen.of(mark), mark.left / 2, ""))
      :discarded => lab.mei.send(Server.bottle_care.discard(Seen.of([mark])))
    }

    var refusal = ""
    lab.mei.send(Server.bottle_care.measure(Seen.of(lab.mark(bottle)), 1700, "")) catch e {
      refusal = copy e.message
    }

    expect refusal.contains("correct that")
    if advised_measurement(refusal) is some(left) {
      lab.mei.send(Server.bottle_care.measure(Seen.of(lab.mark(bottle)), left, ""))
    }

    expect edit_bottle(lab.mei, bottle, it => it.volume = 2000) succeeds
    lab.mei.send(Server.bottle_care.measure(Seen.of(lab.mark(bottle)), 1700, ""))
    expect lab.level(bottle) == (1700, 0, used)
  })
}

test "a bottle's screen shows a wrong year, and its history shows that being corrected"
    with scenarios, test_tabs {
  play(() => {
    lab = open_lab()
    bottle = lab.log("A", 600, day: "2021-03-01")  // That was a Monday too.
    tab = lab.mei.open_tab("/bottles/{bottle}")
    heading = tab.texts(css("hgroup p"))
    tab.click("Correct")
    tab.type("Day collected", monday)
    tab.click("Save")
    expect tab.texts(css(".timeline p"))[1]
      == "mei changed its collection time from Mon 1 Mar 2021, 12:00 to Mon 1 Mar 2027, 12:00"
    expect heading == ["RO permeate, collected on Mon 1 Mar 2021, 12:00"]
  })
}

// Each differs from `was` in one part. 1 March was a Monday in 2021 and 2010, as it is in 2027.
fn variations(lab: Lab, was: BottleDetails) -> List<BottleDetails> {
  var all: List<BottleDetails> = [
    BottleDetails { ..was, point_id: lab.outlet },
    BottleDetails { ..was, kind_id: add_kind(lab.mei, "Plain") },
  ]
  for by in [1, 6, 17] {
    all.extend([
      BottleDetails { ..was, label: "A{by}" },
      BottleDetails { ..was, volume: was.volume + by },
      BottleDetails { ..was, shelf: "Shelf {by}" },
      BottleDetails { ..was, day: date("{2027 - by}-03-01") },
      BottleDetails { ..was, day: was.day.plus_days(-by) else never },
    ])

    for step in [1m, 1s, 1ms] {
      all.push(BottleDetails { ..was, time_of_day: was.time_of_day.plus(step * by) })
    }
  }

  all
}

// If two corrections read the same, the history can't say which was made.
test "no two corrections of a bottle are given the same line of history" with scenarios {
  play(() => {
    lab = open_lab()
    bottle = lab.log("A", 600)
    was = saved_bottle(lab.mei, bottle)
    for varied in variations(lab, was) {
      edit_bottle(lab.mei, bottle, it => it = varied)
      edit_bottle(lab.mei, bottle, it => it = was)
    }

    lines = lab.mei.send(Server.bottle_care.one(bottle)).history.map(line => copy line.text)
    expect lines.size == 53
    for line in lines { expect lines.filter(other => other == line) == [line] }
  })
}
