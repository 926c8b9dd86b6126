// Labels and names that read the same.
import calls { Seen }
import test_tabs { css }
import extra/data_table { Query }
import server/scenarios
import ./account { signed_in }
import ./asking
import ./bottle_care
import ./bottles
import ./kinds
import ./lab {
  Lab, add_kind, add_method, edit_bottle, edit_kind, edit_method, edit_point, open_lab,
}
import ./main { play, play_on }
import ./methods
import ./points { PointDetails }
import ./records { general_id }

const label_is_taken = "Another bottle has that label."
const point_is_taken = "There's already a sampling point with that name."
const test_is_taken = "There's already a test with that name."
const kind_is_taken = "There's already a kind of bottle with that name."

test "a label or a name isn't new for a space of another sort, or a character that shows nothing"
    with scenarios {
  play(() => {
    lab = open_lab()
    lab.mei.send(Server.bottle_care.discard(Seen.of([lab.mark(lab.log("RO 17", 500))])))
    (joined, _) = (lab.log("RO17", 500), lab.log("R0 17", 500))
    for twin in ["RO\u{a0}17", "RO\t17", "RO\u{2003}17", "RO 17\u{200b}", "ro 1\u{ad}7"] {
      expect lab.log(twin, 500) fails e and e.message == label_is_taken
      expect edit_bottle(lab.mei, joined, it => it.label = twin) fails e
        and e.message == label_is_taken
    }

    point = PointDetails { name: "RO\u{a0}permeate", description: "" }
    expect lab.mei.send(Server.points.add(point)) fails e and e.message == point_is_taken
    expect add_method(lab.mei, "ND\u{200b}MA", 500, 168, "") fails e and e.message == test_is_taken
    expect add_kind(lab.mei, "Ge\u{200b}neral") fails e and e.message == kind_is_taken
  })
}

// This was written in a scene, while twins were still taken. It has the usual laboratory, with a
// twin of NDMA, of UV outlet and of General, and two 500 mL bottles of Monday's RO permeate.
const twins_0: [u8] = embed "../test/twin-names/state.0"
const twins_1: [u8] = embed "../test/twin-names/state.1"
const twin_labels: [Str] = ["RO 17", "RO\u{a0}17"]

// The scene is given the ids of the two bottles.
fn play_with_twins(scene: fn(Lab, List<Text>)) {
  files: [(Str, [u8])] = [("data/state.0", twins_0), ("data/state.1", twins_1)]
  play_on(files, () => {
    // The folder remembers each call's key for a day, and this scene would make the same keys.
    scenarios.wait(25h)
    mei = signed_in("mei")
    [permeate, outlet, _] = mei.send(Server.points.list()).map(it => copy it.id) else never
    [coli, nitrate, ndma, _] = mei.send(Server.methods.list()).map(it => copy it.id) else never
    rows = mei.send(Server.bottles.list(:kept, Query {})).rows.reversed()
    expect rows.map(it => it.bottle.label[..]) == twin_labels
    scene(Lab { mei, permeate, outlet, coli, nitrate, ndma }, rows.map(it => copy it.bottle.id))
  })
}

test "twins that were saved earlier are listed, keep their names and work as before"
    with scenarios, test_tabs {
  play_with_twins((lab, bottle_ids) => {
    for id in bottle_ids { edit_bottle(lab.mei, id, it => it.shelf = "Fridge 2") }
    for row in lab.mei.send(Server.methods.list()) {
      edit_method(lab.mei, row.id, it => it.unit = "ppt")
    }

    used = each(0, 1)
    request = lab.ask(signed_in("raj"), lab.ndma)
    lab.accept(request, bottle_ids[used])
    lab.start(request)
    expect lab.level(bottle_ids[used]) == (0, 0, 500)
    expect lab.mei.open_tab("/bottles").count(css("tbody small", text: "Fridge 2")) == 2
    lab.mei.send(Server.bottle_care.discard(Seen.of([lab.mark(bottle_ids[1 - used])])))

    for row in lab.mei.send(Server.points.list()) { lab.retire_point(row.id) }
    for row in lab.mei.send(Server.kinds.list()) {
      edit_kind(lab.mei, row.id, it => it.is_retired = true)
    }

    scenarios.kill()
    scenarios.start([])
    expect bottle_ids.map(id => Text(lab.mei.send(Server.bottle_care.one(id)).details.label))
      == twin_labels.map(it => Text(it))
    expect lab.mei.send(Server.methods.list())[2..].map(it => "{it.details.name} {it.details.unit}")
      == ["NDMA ppt", "NDMA\u{200b} ppt"]
  })
}

test "a twin can be given a name of its own, and then can't have the old one back" with scenarios {
  play_with_twins((lab, bottle_ids) => {
    which = each(0, 1)
    id = bottle_ids[which]
    for label in ["RO 17", "RO\t17"] {
      expect lab.log(label, 500) fails e and e.message == label_is_taken
    }

    expect edit_bottle(lab.mei, id, it => it.label = "ro 17") fails e
      and e.message == label_is_taken
    edit_bottle(lab.mei, id, it => it.label = "RO 18")
    expect edit_bottle(lab.mei, id, it => it.label = twin_labels[which]) fails e
      and e.message == label_is_taken

    edit_method(lab.mei, lab.ndma, it => it.name = "NDEA")
    expect edit_method(lab.mei, lab.ndma, it => it.name = "NDMA") fails e
      and e.message == test_is_taken
    edit_point(lab.mei, lab.outlet, it => it.name = "UV inlet")
    expect edit_point(lab.mei, lab.outlet, it => it.name = "UV outlet") fails e
      and e.message == point_is_taken
    edit_kind(lab.mei, general_id, it => it.name = "Plain")
    expect edit_kind(lab.mei, general_id, it => it.name = "General") fails e
      and e.message == kind_is_taken
  })
}
