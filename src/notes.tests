import calls { Seen }
import test_tabs { css }
import server/scenarios { TestClient, anonymous }
import server/two_worlds
import ./lab { Step, open_lab, try_stale_decisions }
import ./main { play }
import ./people { invited }

test "chemists share their bench notes, and the operator is never sent them"
    with scenarios, test_tabs {
  play(() => {
    (lab, raj, arun) = (open_lab(), invited("raj").0, invited("arun", :chemist).0)
    (id, other_id) = (lab.ask(raj, lab.nitrate), lab.ask(raj, lab.coli))
    (bench, plant) = (lab.mei.open_tab("/requests/{id}"), raj.open_tab("/requests/{id}"))
    bench.type("New bench note", "The blank read high.")
    bench.click("Add the note")
    arun.send(Server.notes.add(other_id, "Another request's."))
    arun.send(Server.notes.add(id, "Recalibrated."))
    bench.reload()
    expect bench.texts(css(".bench-notes .remark")) == ["The blank read high.", "Recalibrated."]
    expect bench.is_visible("arun, Mon 1 Mar, 17:00")

    plant.reload()
    expect not plant.is_visible("Bench notes") and not plant.received_text().contains("read high")
    expect raj.send(Server.notes.list(id)) fails e and e.kind is :forbidden
    expect raj.send(Server.notes.add(id, "Hello")) fails e and e.kind is :forbidden
    expect arun.send(Server.notes.add("nothing", "Hello")) fails e and e.kind is :not_found
  })
}

// This runs once with the notes and once without, and fails if Raj is sent anything different by
// any export, including one that's added later. There's a new note at each stage on the way.
fn check_notes_are_hidden(steps: [Step]) {
  two_worlds.run(play, worlds => {
    (lab, raj) = (open_lab(), invited("raj").0)
    (bottle, id) = (lab.log("A", 600), lab.ask(raj, lab.nitrate))
    for done in 0..=steps.size {
      _ = worlds.secretly(owner: lab.mei, outsiders: [raj, anonymous()], () => {
        lab.mei.send(Server.notes.add(bottle, "The cap was loose."))
        lab.mei.post_call(Server.notes.add(id, "The blank read high."))
      })

      try_stale_decisions(raj, id)
      if steps.get(done) is some(step) { lab.take_step(raj, id, bottle, step) }
    }

    if steps.last() is some(:report | :decline | :cancel) {
      expect lab.take_step(raj, id, bottle, :cancel) fails _
    } else {
      expect lab.ask(raj, lab.nitrate) fails _
    }
  })
}

test "an operator can't tell that their waiting request has a bench note" with scenarios {
  set_time_limit(5m)
  check_notes_are_hidden([])
}

test "an operator can't tell that their accepted request has a bench note" with scenarios {
  set_time_limit(5m)
  check_notes_are_hidden([:accept])
}

test "an operator can't tell that their running request has a bench note" with scenarios {
  set_time_limit(5m)
  check_notes_are_hidden([:accept, :start])
}

test "an operator can't tell that their reported request has a bench note" with scenarios {
  set_time_limit(5m)
  check_notes_are_hidden([:accept, :start, :report])
}

test "an operator can't tell that their declined request has a bench note" with scenarios {
  set_time_limit(5m)
  check_notes_are_hidden([:decline])
}

test "an operator can't tell that their canceled request has a bench note" with scenarios {
  set_time_limit(5m)
  check_notes_are_hidden([:accept, :cancel])
}
