// Correcting when a bottle was collected, once its water has been promised or used.
import calls { Seen }
import server/scenarios { kill, start }
import ./account { signed_in }
import ./bottle_care
import ./deciding
import ./lab { monday, open_lab, retime, sunday, tuesday, wait_until }
import ./main { play }
import ./people { invited }
import ./testing

test "a missed test can't be started by making its bottle younger" with scenarios {
  play(() => {
    (lab, raj) = (open_lab(), invited("raj").0)
    wait_until(tuesday, "12:00")
    [first, second] =
      ["B1", "B2"].map(it => lab.log(it, 500, day: tuesday, clock: "04:30")) else never
    id = lab.ask(raj, lab.coli, day: tuesday)
    lab.accept(id, first)
    wait_until(tuesday, "13:30")
    lab.mei.send(Server.deciding.put_back(lab.ticket(id)))

    refusal = "Water from this bottle has been promised, so its collection time can't be made later. If the time is wrong, discard it and log it again under a new label."
    for _ in 0..2 {
      for chemist in [copy lab.mei, signed_in("admin")] {
        expect retime(chemist, first, tuesday, "07:30") fails e and e.message == refusal
      }

      kill()
      start([])
    }

    expect lab.accept(id, first) fails e and e.message.contains("had to start by Tue 2 Mar, 12:30")
    retime(lab.mei, second, tuesday, "07:30")
    expect "{lab.mei.send(Server.bottle_care.one(second)).details.time_of_day}" == "07:30:00"
  })
}

type Ending = reopened | declined | canceled

test "a bottle can't be made younger however its promise ended, or by discarding it for a while"
    with scenarios {
  play(() => {
    (lab, raj) = (open_lab(), invited("raj").0)
    (bottle, id) = (lab.log("A", 500), lab.ask(raj, lab.coli))
    lab.accept(id, bottle)
    match each(Ending.reopened, :declined, :canceled) {
      :reopened => lab.mei.send(Server.deciding.put_back(lab.ticket(id)))
      :declined => lab.mei.send(Server.deciding.decline(lab.ticket(id), "No"))
      :canceled => raj.send(Server.testing.cancel(lab.ticket(id), ""))
    }

    lab.mei.send(Server.bottle_care.discard(Seen.of([lab.mark(bottle)])))
    lab.mei.send(Server.bottle_care.measure(Seen.of(lab.mark(bottle)), 500, ""))
    expect retime(lab.mei, bottle, monday, "12:00:00.001") fails e
      and e.message.contains("new label")

    // With none of its water promised or used, it may still go to an earlier day, but not back.
    retime(lab.mei, bottle, sunday, "13:00")
    expect retime(lab.mei, bottle, monday, "12:00") fails e and e.message.contains("new label")
  })
}
