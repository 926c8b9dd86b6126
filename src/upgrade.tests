// Starts on data folders that earlier releases wrote. Each has two requests for Nitrate (48 hours)
// at RO permeate. One was reported from B3, and the other was accepted from B4.
import calls { Seen }
import extra/data_table { Query }
import server/scenarios { TestClient, anonymous, checkpoint, kill, start }
import ../share/singapore
import ./account { mailed_code, signed_in }
import ./bottles
import ./deciding
import ./kinds
import ./lab {
  add_kind, edit_kind, set_kind, edit_method, edit_point, general, kind_and_limit, retime,
}
import ./main { play_on }
import ./methods { Limit, MethodDetails }
import ./points
import ./records { general_id }
import ./request_rows { ShownRequest }
import ./requests
import ./reset
import ./testing

// The first release wrote these on 9 January 2027. B3 was logged at 20:00 on the 7th and was
// 41 h 55 min old, and B4 was logged at 09:00 on the 9th.
const first_file: [u8] = embed "../test/first-release/state.0"
const second_file: [u8] = embed "../test/first-release/state.1"

fn play_upgraded(scene: fn(TestClient)) {
  play_on([("data/state.0", first_file), ("data/state.1", second_file)], () => {
    // A scene can't check a password that was hashed outside it.
    since = checkpoint()
    anonymous().send(Server.reset.send_link("admin@example.com"))
    anonymous().send(Server.reset.set_password(mailed_code("admin", since), "a-password"))
    scene(signed_in("admin"))
  })
}

fn request_from(manager: TestClient, label: Str) -> ShownRequest {
  copy (manager.send(Server.requests.list(Query {})).rows.first_where(it => it.bottle == label)
    else never)
}

fn bottle_id(manager: TestClient, label: Str) -> Text {
  copy manager.send(Server.bottles.list(:kept, Query { search: label })).rows[0].bottle.id
}

test "the first release's requests keep their names through any number of renamings"
    with scenarios {
  play_upgraded(manager => {
    (nitrate, permeate) = (
      copy manager.send(Server.methods.list())[0].id,
      copy manager.send(Server.points.list())[0].id,
    )
    for name in ["Lead", "Zinc"] {
      edit_method(manager, nitrate, it => it.name = name)
      edit_point(manager, permeate, it => it.name = "{name} outlet")
      kill()
      start([])
      rows = manager.send(Server.requests.list(Query {})).rows
      expect rows.map(it => "{it.method} at {it.point}")
        == ["Nitrate at RO permeate", "Nitrate at RO permeate"]
    }
  })
}

test "a bottle that the first release promised can't be made fresher once it's reopened"
    with scenarios {
  play_upgraded(manager => {
    ticket = manager.send(Server.requests.one(request_from(manager, "B4").id)).ticket
    manager.send(Server.deciding.put_back(Seen.of(ticket)))
    expect retime(manager, bottle_id(manager, "B4"), "2027-01-09", "09:01") fails e
      and e.message.contains("new label")
  })
}

test "a test that the first release started keeps its limit when its bottle is found older"
    with scenarios {
  play_upgraded(manager => {
    edit_method(manager, manager.send(Server.methods.list())[0].id, it => it.limits = general(72))
    expect not request_from(manager, "B3").was_started_late
    retime(manager, bottle_id(manager, "B3"), "2027-01-07", "13:00")
    shown = request_from(manager, "B3")
    expect shown.was_started_late and kind_and_limit(manager, shown.id) == ("General", 48)
    expect shown.age_at_start.map(age => age.round_down(1m)) == 48h + 55m
  })
}

// The second release wrote these in a scene, at 12:00 on 1 March 2027. B3 was logged at 06:00 that
// day, and B4 at 09:00. B5 was never promised. Mei is a chemist, and Raj asked for both tests.
const second_release_0: [u8] = embed "../test/second-release/state.0"
const second_release_1: [u8] = embed "../test/second-release/state.1"

fn play_second_release(scene: fn(TestClient)) {
  files: [(Str, [u8])] = [("data/state.0", second_release_0), ("data/state.1", second_release_1)]
  play_on(files, () => {
    // The folder remembers each call's key for a day, and this scene would make the same keys.
    scenarios.wait(24h)
    scene(signed_in("mei"))
  })
}

test "a request that the second release accepted keeps its deadline, and can be started"
    with scenarios {
  play_second_release(mei => {
    page = mei.send(Server.requests.one(request_from(mei, "B4").id))
    expect page.request.progress is :accepted(deadline)
      and singapore.moment_text(deadline.at) == "Wed 3 Mar, 09:00"
    mei.send(Server.testing.start(Seen.of(page.ticket)))
    expect request_from(mei, "B4").status is :running
  })
}

// Each bottle is General, and Nitrate takes that with the limit that it had.
fn expect_all_general(chemist: TestClient, bottle_count: Int, volume: Int) {
  expect chemist.send(Server.kinds.list()).map(it => copy it.details.name) == ["General"]
  rows = chemist.send(Server.bottles.list(:kept, Query {})).rows
  expect rows.size == bottle_count and rows.all(it => it.bottle.kind == "General")
  expect chemist.send(Server.methods.list())[0].details
    == MethodDetails { name: "Nitrate", volume, limits: general(48), unit: "mg/L" }
  for label in ["B3", "B4"] {
    expect kind_and_limit(chemist, request_from(chemist, label).id) == ("General", 48)
  }
}

test "both earlier releases' data opens with one kind, General" with scenarios {
  if each(true, false) {
    play_upgraded(manager => expect_all_general(manager, 2, 100))
  } else {
    play_second_release(mei => expect_all_general(mei, 3, 200))
  }
}

fn expect_b3_beside_b4(chemist: TestClient, collected: Str) {
  [line] = chemist.send(Server.requests.one(request_from(chemist, "B4").id)).comparisons else never
  expect line.request == request_from(chemist, "B3") and line.sample.kind == "General"
  expect singapore.exact_text(line.sample.collected_at) == collected
}

test "a result that an earlier release saved is there to compare" with scenarios {
  if each(true, false) {
    play_upgraded(manager => expect_b3_beside_b4(manager, "Thu 7 Jan 2027, 20:00"))
  } else {
    play_second_release(mei => expect_b3_beside_b4(mei, "Mon 1 Mar 2027, 06:00"))
  }
}

test "the second release's bottles and tests come under the rules for kinds" with scenarios {
  play_second_release(mei => {
    plain = add_kind(mei, "Plain")
    set_kind(mei, bottle_id(mei, "B5"), plain)
    for label in ["B3", "B4"] {
      expect set_kind(mei, bottle_id(mei, label), plain) fails e
        and e.message.contains("its kind can't be changed")
    }

    (nitrate, added) =
      (copy mei.send(Server.methods.list())[0].id, Limit { kind_id: plain, max_age_hours: 48 })
    expect edit_method(mei, nitrate, it => it.limits.push(added)) fails e and e.kind is :forbidden
    edit_method(signed_in("admin"), nitrate, it => it.limits.push(added))

    edit_kind(mei, general_id, it => it.name = "Unsorted")
    kill()
    start([])
    expect kind_and_limit(mei, request_from(mei, "B3").id) == ("General", 48)
    expect kind_and_limit(mei, request_from(mei, "B4").id) == ("Unsorted", 48)
    expect mei.send(Server.kinds.list()).map(it => Text(it.details.name)).sorted()
      == ["Plain", "Unsorted"]
  })
}
