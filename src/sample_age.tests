// Correcting when a bottle was collected, once its water has been promised or used.
import server/scenarios { kill, start }
import ./account { signed_in }
import ./bottle_care
import ./deciding
import ./lab { open_lab, retime, tuesday, wait_until }
import ./main { play }
import ./people { invited }

test "a missed test can't be started by making its bottle younger" with scenarios {
  play(() => {
    (lab, raj) = (open_lab(), invited("raj").0)
    wait_until(tuesday, "12:00")
    [first, second] =
      ["B1", "B2"].map(it => lab.log(it, 500, day: tuesday, clock: "04:30")) else never
    id = lab.ask(raj, lab.coli, day: tuesday)
    lab.accept(id, first)
    wait_until(tuesday, "13:30")
    lab.mei.send(Server.deciding.put_back(lab.ticket(id)))

    refusal = "Water from this bottle has been promised, so its collection time can't be made later. If the time is wrong, discard it and log it again under a new label."
    for _ in 0..2 {
      for chemist in [copy lab.mei, signed_in("admin")] {
        expect retime(chemist, first, tuesday, "07:30") fails e and e.message == refusal
      }

      kill()
      start([])
    }

    expect lab.accept(id, first) fails e and e.message.contains("had to start by Tue 2 Mar, 12:30")
    retime(lab.mei, second, tuesday, "07:30")
    expect "{lab.mei.send(Server.bottle_care.one(second)).details.time_of_day}" == "07:30:00"
  })
}
