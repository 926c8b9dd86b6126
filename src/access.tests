import server/access_test { Customer }
import server/scenarios { TestClient, anonymous }
import server/two_worlds
import ./account { signed_in }
import ./lab {
  add_kind, add_method, bottle_details, date, edit_kind, edit_method, edit_point, general, monday,
  open_lab, try_stale_decisions,
}
import ./main { play }
import ./people { invited }
import ./points { PointDetails }
import ./records { general_id }
import ./bottles
import ./asking
import ./bottle_care
import ./testing
import ./methods { Limit }

// This fails if a user can see or change what's another's, or use what's only for staff. It finds
// each export by itself.
test "each route keeps users apart" with scenarios {
  set_time_limit(5m)
  access_test.run(play, set_up_users, [
    :shared("/_calls/account/join"),
    :shared("/_calls/reset/*"),
    // Every operator chooses from the same sampling points and tests.
    :shared_reply("/_calls/asking/choices"),
    :shared_input("/_calls/asking/*", "point_id"),
    :shared_input("/_calls/asking/*", "method_id"),
  ])
}

// The test above lets a `:shared` route send anything. This one plays a scene twice, changing only
// a secret, and fails if any route then sends an outsider something different.
test "only the laboratory can tell what someone's email address is" with scenarios {
  set_time_limit(5m)
  two_worlds.run(play, worlds => {
    (admin, (bo, _)) = (signed_in("admin"), invited("bo"))
    _ = worlds.secretly_either(
      owner: admin,
      outsiders: [bo, anonymous()],
      () => admin.post_call(Server.people.invite("Ann", "ann@example.com", :operator)),
      () => admin.post_call(Server.people.invite("Ann", "amy@example.com", :operator)),
    )

    // The test can't make up a bottle's details by itself.
    details = bottle_details("A", "ro", monday, "12:00", 500)
    for outsider in [bo, anonymous()] {
      expect outsider.send(Server.bottles.log(details)) fails _
      expect outsider.send(Server.bottle_care.correct("a", calls.Edit.of(details, details))) fails _
    }
  })
}

// Once it's accepted, it may change which tests the water can answer. Every operator may see that.
test "an operator can't tell that another has asked for the same water" with scenarios {
  set_time_limit(5m)
  two_worlds.run(play, worlds => {
    (lab, raj, siti) = (open_lab(), invited("raj").0, invited("siti").0)
    (_, own) = (lab.log("A", 600), lab.ask(raj, lab.nitrate))
    asking_too = Server.asking.ask(lab.permeate, date(monday), lab.ndma, "Was it my shift?", true)
    _ = worlds.secretly(
      owner: siti,
      outsiders: [raj, anonymous()],
      () => siti.post_call(asking_too),
    )
    _ = lab.ask(raj, lab.ndma)
    try_stale_decisions(raj, own)
  })
}

test "an operator can't tell what another's result is" with scenarios {
  set_time_limit(5m)
  two_worlds.run(play, worlds => {
    (lab, raj, siti) = (open_lab(), invited("raj").0, invited("siti").0)
    (bottle, id) = (lab.log("A", 600), lab.ask(siti, lab.nitrate))
    lab.accept(id, bottle)
    lab.accept(lab.ask(raj, lab.nitrate), bottle)
    lab.start(id)
    seen = lab.ticket(id)
    _ = worlds.secretly_either(
      owner: lab.mei,
      outsiders: [raj, anonymous()],
      () => lab.mei.post_call(Server.testing.report(seen, "2.1", "")),
      () => lab.mei.post_call(Server.testing.report(seen, "21", "Over the limit.")),
    )

    // The refusal of a stale ticket quotes the latest line of history, which has the result.
    try_stale_decisions(raj, id)
  })
}

test "an operator can't tell that a test, a point or a kind was changed and put back"
    with scenarios {
  set_time_limit(5m)
  two_worlds.run(play, worlds => {
    (lab, raj, admin) = (open_lab(), invited("raj").0, signed_in("admin"))
    (_, id) = (lab.log("A", 600), lab.ask(raj, lab.nitrate))
    _ = worlds.secretly(owner: admin, outsiders: [raj, anonymous()], () => {
      for hours in [72, 48] {
        edit_method(admin, lab.nitrate, it => it.limits = general(hours))
      }

      for words in ["Train 2", ""] {
        edit_point(admin, lab.permeate, it => it.description = words)
      }

      for name in ["Unsorted", "General"] { edit_kind(admin, general_id, it => it.name = name) }

      admin.post_call(Server.methods.changes(lab.nitrate))
    })

    try_stale_decisions(raj, id)
  })
}

// List what a lower role may use after `except`, so that a route that's added later is refused too.
const only_for_managers = """
  /_calls/people/* except /_calls/people/list /_calls/people/invite /_calls/people/withdraw
  /_calls/people/set_disabled
  """

// This is called for each of two users, on one server. If the test can't make an export work, it
// prints a line to add here, and a release waits for that.
fn set_up_users(name: Str) -> Customer {
  (user, signed_out, admin) = (invited(name).0, invited("old-{name}").0, signed_in("admin"))
  expect signed_out.post("/_calls/sign_out", "").status() == 204
  ((chemist, _), (leaver, leaver_id)) =
    (invited("chemist-{name}", :chemist), invited("left-{name}", :chemist))
  stock_the_lab(name, admin, user)
  Customer {
    people: [user],
    staff: [copy admin, copy chemist],  // They may see every user's data.
    staff_only: [
      "/_calls/people/*", "/_calls/points/*", "/_calls/kinds/*", "/_calls/methods/*",
      "/_calls/bottles/*", "/_calls/bottle_care/*", "/_calls/deciding/*", "/_calls/notes/*",
      "/_calls/testing/start", "/_calls/testing/report",
    ],
    refused: [(signed_out, "/_calls/account/me"), (chemist, only_for_managers)],
    leavers: [(leaver, admin.new_call(Server.people.set_disabled(leaver_id, true)))],
  }
}

// The laboratory's lists are the same for every operator, so they don't have the operator's name.
fn stock_the_lab(name: Str, chemist: TestClient, operator: TestClient) {
  number = name.size
  point_id =
    chemist.send(Server.points.add(PointDetails { name: "Train {number}", description: "" }))
  method_id = add_method(chemist, "Test {number}", 100, general(48))
  second = Limit { kind_id: add_kind(chemist, "Kind {number}"), max_age_hours: 8 }
  edit_method(chemist, method_id, it => it.limits.push(second))
  _ = chemist.send(Server.bottles.log(bottle_details("B{number}", point_id, monday, "12:00", 5000)))
  _ = operator.send(Server.asking.ask(point_id, date(monday), method_id, "{name} wonders", false))
}
