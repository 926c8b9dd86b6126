// Labels and names that read the same.
import calls { Seen }
import tasks
import test_tabs { css }
import extra/data_table { Query }
import server/scenarios { Call, TestClient }
import ./account { signed_in }
import ./bottle_care
import ./bottles
import ./kinds { KindDetails }
import ./lab {
  Lab, add_kind, add_method, bottle_details, edit_bottle, edit_kind, edit_method, edit_point,
  general, limits_of, monday, open_lab,
}
import ./main { play, play_on }
import ./methods { MethodDetails }
import ./people { invited }
import ./points { PointDetails }
import ./records { general_id }

const label_is_taken = "Another bottle has that label."
const point_is_taken = "There's already a sampling point with that name."
const test_is_taken = "There's already a test with that name."
const kind_is_taken = "There's already a kind of bottle with that name."

test "a label or a name isn't new for a space of another sort, or a character that shows nothing"
    with scenarios {
  play(() => {
    lab = open_lab()
    lab.mei.send(Server.bottle_care.discard(Seen.of([lab.mark(lab.log("RO 17", 500))])))
    (joined, _) = (lab.log("RO17", 500), lab.log("R0 17", 500))
    for twin in ["RO\u{a0}17", "RO\t17", "RO\u{2003}17", "RO 17\u{200b}", "ro 1\u{ad}7"] {
      expect lab.log(twin, 500) fails e and e.message == label_is_taken
      expect edit_bottle(lab.mei, joined, it => it.label = twin) fails e
        and e.message == label_is_taken
    }

    point = PointDetails { name: "RO\u{a0}permeate", description: "" }
    expect lab.mei.send(Server.points.add(point)) fails e and e.message == point_is_taken
    expect add_method(lab.mei, "ND\u{200b}MA", 500, general(168), unit: "") fails e
      and e.message == test_is_taken
    expect add_kind(lab.mei, "Ge\u{200b}neral") fails e and e.message == kind_is_taken
  })
}

// Unicode's white space.
const spaces = "\t\n\u{b}\u{c}\r \u{85}\u{a0}\u{1680}\u{2000}\u{2001}\u{2002}\u{2003}\u{2004}\u{2005}\u{2006}\u{2007}\u{2008}\u{2009}\u{200a}\u{2028}\u{2029}\u{202f}\u{205f}\u{3000}"

// The first and last of each range of characters that show nothing. These are the other control
// characters, the four that Chromium also draws with no width, and Unicode's default ignorables.
const unseen: [(Int, Int)] = [
  (0x0, 0x8), (0xe, 0x1f), (0x7f, 0x84), (0x86, 0x9f), (0xfff9, 0xfffc),
  (0xad, 0xad), (0x34f, 0x34f), (0x61c, 0x61c), (0x115f, 0x1160), (0x17b4, 0x17b5),
  (0x180b, 0x180f), (0x200b, 0x200f), (0x202a, 0x202e), (0x2060, 0x206f), (0x3164, 0x3164),
  (0xfe00, 0xfe0f), (0xfeff, 0xfeff), (0xffa0, 0xffa0), (0xfff0, 0xfff8), (0x1bca0, 0x1bca3),
  (0x1d173, 0x1d17a), (0xe0000, 0xe0fff),
]

test "each character of Unicode counts as a space, as nothing or as itself" {
  set_time_limit(2m)
  for code in 0..=0x10ffff {
    c = Char.of(code) else continue
    key = key_of("1{c}7")
    expect (key == "1 7") == spaces.contains("{c}")
    expect (key == "17") == unseen.any(((first, last)) => first <= code <= last)
  }
}

table Sort | refusal: Str {
  bottle   | label_is_taken
  point    | point_is_taken
  method   | test_is_taken
  kind     | kind_is_taken
}

fn adding(lab: Lab, chemist: TestClient, sort: Sort, name: Str) -> Call {
  match sort {
    :bottle =>
      chemist.new_call(Server.bottles.log(bottle_details(name, lab.permeate, monday, "12:00", 500)))
    :point => chemist.new_call(Server.points.add(PointDetails { name, description: "" }))
    :method => chemist.new_call(Server.methods.add(MethodDetails {
      name,
      volume: 1,
      limits: general(1),
      unit: "",
    }))
    :kind => chemist.new_call(Server.kinds.add(KindDetails { name }))
  }
}

fn rename(lab: Lab, sort: Sort, id: Str, name: Str) {
  match sort {
    :bottle => edit_bottle(lab.mei, id, it => it.label = name)
    :point => edit_point(lab.mei, id, it => it.name = name)
    :method => edit_method(lab.mei, id, it => it.name = name)
    :kind => edit_kind(lab.mei, id, it => it.name = name)
  }
}

// No two of these are the same, though some look alike. Each has two ways to be written.
const readings: [(Str, Str)] = [
  ("RO 17", "ro 17"),
  ("RO17", "ro17"),
  ("R0 17", "r0 17"),
  ("\u{c9}O 17", "e\u{301}o 17"),
]

const gaps: [Str] = [" ", "\u{a0}", "\t", "\u{2003} ", " \u{200b} "]
const ends: [Str] = ["", " ", "\u{3000}", "\u{200b} ", "\u{feff}"]
const fillers: [Str] = ["", "\u{ad}", "\u{200d}", "\u{2060}", "\u{1}"]

type OfFour = Int where 0 <= it <= 3
type OfFive = Int where 0 <= it <= 4

data Spelling { reading: OfFour, is_lower: Bool, gap: OfFive, end: OfFive, filler: OfFive }

fn Spelling.text(self) -> Text {
  plain = if @is_lower { readings[@reading].1 } else { readings[@reading].0 }
  (first, rest) = (plain.first_bytes(1), plain[plain.first_bytes(1).size..])
  "{ends[@end]}{first}{fillers[@filler]}{rest.replace(" ", gaps[@gap])}{ends[@end]}"
}

// Each renames the row at that position, or adds one if there isn't one.
type Namings = List<(OfFour, Spelling)> where it.size <= 8

test "a label or a name is refused just when another of its sort reads the same" (
  sort: Sort,
  namings: Namings,
) with scenarios {
  play(() => {
    lab = open_lab()
    var rows = List<(Text, Int)>()  // each one's id and reading
    for (at, spelling) in namings {
      id = rows.get(at).map(row => copy row.0)
      is_taken = rows.any(row => row.0 != id and row.1 == spelling.reading)
      if id is some(renamed) {
        if is_taken {
          expect rename(lab, sort, renamed, spelling.text()) fails e and e.message == sort.refusal
        } else {
          rename(lab, sort, renamed, spelling.text())
          rows[at].1 = spelling.reading
        }
      } else {
        reply = adding(lab, lab.mei, sort, spelling.text()).send()
        expect if is_taken { reply.contains(sort.refusal) } else { reply.status() == 200 }
        if not is_taken { rows.push((reply.text_at(""), spelling.reading)) }
      }
    }
  })
}

test "of chemists who add twins at once, just one is taken" with scenarios {
  play(() => {
    (lab, sort) = (open_lab(), Sort.all[each(0..Sort.all.size)])
    all_three = [
      adding(lab, lab.mei, sort, "RO 17"),
      adding(lab, invited("arun", :chemist).0, sort, "RO\u{a0}17"),
      adding(lab, invited("wen", :chemist).0, sort, "ro 17\u{200b}"),
    ]

    simulate(only: [], () => {
      replies = tasks.map_index(3, i => all_three[i].send())
      expect replies.count(reply => reply.status() == 200) == 1
      expect replies.count(reply => reply.contains(sort.refusal)) == 2
    })
  })
}

// This was written in a scene, while twins were still taken. It has the usual laboratory, with a
// twin of NDMA, of UV outlet and of General, and two 500 mL bottles of Monday's RO permeate.
const twins_0: [u8] = embed "../test/twin-names/state.0"
const twins_1: [u8] = embed "../test/twin-names/state.1"
const twin_labels: [Str] = ["RO 17", "RO\u{a0}17"]

// The scene is given the ids of the two bottles.
fn play_with_twins(scene: fn(Lab, List<Text>)) {
  files: [(Str, [u8])] = [("data/state.0", twins_0), ("data/state.1", twins_1)]
  play_on(files, () => {
    // The folder remembers each call's key for a day, and this scene would make the same keys.
    scenarios.wait(25h)
    mei = signed_in("mei")
    [permeate, outlet, _] = mei.send(Server.points.list()).map(it => copy it.id) else never
    [coli, nitrate, ndma, _] = mei.send(Server.methods.list()).map(it => copy it.id) else never
    rows = mei.send(Server.bottles.list(:kept, Query {})).rows.reversed()
    expect rows.map(it => it.bottle.label[..]) == twin_labels
    scene(Lab { mei, permeate, outlet, coli, nitrate, ndma }, rows.map(it => copy it.bottle.id))
  })
}

test "twins that were saved earlier are listed, keep their names and work as before"
    with scenarios, test_tabs {
  play_with_twins((lab, bottle_ids) => {
    for id in bottle_ids { edit_bottle(lab.mei, id, it => it.shelf = "Fridge 2") }
    for row in lab.mei.send(Server.methods.list()) {
      edit_method(lab.mei, row.id, it => it.unit = "ppt")
    }

    used = each(0, 1)
    request = lab.ask(signed_in("raj"), lab.ndma)
    lab.accept(request, bottle_ids[used])
    lab.start(request)
    expect lab.level(bottle_ids[used]) == (0, 0, 500)
    expect lab.mei.open_tab("/bottles").count(css("tbody small", text: "Fridge 2")) == 2
    lab.mei.send(Server.bottle_care.discard(Seen.of([lab.mark(bottle_ids[1 - used])])))

    for row in lab.mei.send(Server.points.list()) { lab.retire_point(row.id) }
    for row in lab.mei.send(Server.kinds.list()) {
      edit_kind(lab.mei, row.id, it => it.is_retired = true)
    }

    scenarios.kill()
    scenarios.start([])
    expect bottle_ids.map(id => Text(lab.mei.send(Server.bottle_care.one(id)).details.label))
      == twin_labels.map(it => Text(it))
    expect lab.mei.send(Server.methods.list())[2..].map(it => "{it.details.name} {it.details.unit}")
      == ["NDMA ppt", "NDMA\u{200b} ppt"]
  })
}

test "a twin can be given a name of its own, and then can't have the old one back" with scenarios {
  play_with_twins((lab, bottle_ids) => {
    which = each(0, 1)
    id = bottle_ids[which]
    for label in ["RO 17", "RO\t17"] {
      expect lab.log(label, 500) fails e and e.message == label_is_taken
    }

    expect edit_bottle(lab.mei, id, it => it.label = "ro 17") fails e
      and e.message == label_is_taken
    edit_bottle(lab.mei, id, it => it.label = "RO 18")
    expect edit_bottle(lab.mei, id, it => it.label = twin_labels[which]) fails e
      and e.message == label_is_taken

    edit_method(lab.mei, lab.ndma, it => it.name = "NDEA")
    expect edit_method(lab.mei, lab.ndma, it => it.name = "NDMA") fails e
      and e.message == test_is_taken
    edit_point(lab.mei, lab.outlet, it => it.name = "UV inlet")
    expect edit_point(lab.mei, lab.outlet, it => it.name = "UV outlet") fails e
      and e.message == point_is_taken
    edit_kind(lab.mei, general_id, it => it.name = "Plain")
    expect edit_kind(lab.mei, general_id, it => it.name = "General") fails e
      and e.message == kind_is_taken
  })
}

test "which refusal a twin gets if the change has another mistake too" with scenarios {
  play(() => {
    lab = open_lab()
    (bottle, _) = (lab.log("A", 500), lab.log("B", 500))
    lab.accept(lab.ask(invited("raj").0, lab.nitrate), bottle)
    later_twin = bottle_details("b", lab.permeate, monday, "13:00", 500)
    expect edit_bottle(lab.mei, bottle, it => it = later_twin) fails e
      and e.message == "Another bottle has that label."

    lab.retire_point(lab.outlet)
    expect lab.mei.send(
      Server.bottles.log(bottle_details("b", lab.outlet, monday, "12:00", 500))
    ) fails e and e.message == "UV outlet is no longer sampled."

    amber = add_kind(lab.mei, "Amber")
    edit_kind(lab.mei, amber, it => it.is_retired = true)
    expect add_method(lab.mei, "nitrate", 200, limits_of([(amber, 48)])) fails e
      and e.message == "There's already a test with that name."
  })
}
