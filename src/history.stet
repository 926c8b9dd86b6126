// Who did what to each bottle, request, test, sampling point and kind of bottle.
import server/backend { Tx }
import ../share/wording { milliliters }
import ./account
import ./records { Entry, Portion }
import ./state { State }

pub data ShownEntry { key id: Text, author: Text, at: Moment, text: Text }

pub fn add(edit db: State, edit tx: Tx, subject_id: Str, text: Str) {
  claim size(db, subject_id) == size(old db, subject_id) + 1
  claim every id: Text { id == subject_id or size(db, id) == size(old db, id) }

  db.history.insert((subject_id, tx.new_id()), Entry { author_id: tx.user_id, at: tx.now, text })
}

pub spec fn size(db: State, subject_id: Str) -> Int { db.history.count_in(:under(subject_id)) }

// Gives the oldest first.
pub fn of(db: State, subject_id: Str) -> List<ShownEntry> {
  db.history.all().under(subject_id).map(row => shown(db, row.key().1, row.value()))
}

pub fn last_change(db: State, subject_id: Str) -> Moment {
  newest = db.history.all().under(subject_id).reversed().limit(1).values()
  newest.first()?.at else panic("a history begins with the row that it's about")
}

pub fn shown(db: State, id: Str, entry: Entry) -> ShownEntry {
  ShownEntry { id, author: account.name_of(db, entry.author_id), at: entry.at, text: entry.text }
}

// Each part of a row that a person can set, and how its value reads, as in ("volume", "100 mL").
pub type Parts = List<(Text, Text)>

pub fn describe_new(parts: Parts) -> Text {
  each_part = parts.map(((part, value)) => "its {part} {value}")
  "added it, with {each_part[..parts.size - 1].join(", ")} and {each_part[parts.size - 1]}"
}

pub fn describe_changes(before: Parts, after: Parts) -> Text {
  var changes = List<Text>()
  for i, (part, from) in before {
    to = after[i].1
    if from != to { changes.push("its {part} from {from} to {to}") }
  }

  if changes.is_empty() { panic("details that differ read differently") }
  "changed {changes.join(", and ")}"
}

// What a request's step does to its water.
pub table Flow | verb: Str   | preposition: Str {
  promised     | "promising" | "from"
  used         | "using"     | "from"
  returned     | "returning" | "to"
}

// Adds a line to a request's history, as in "accepted it, promising 100 mL from bottle A1". If
// water is moved, the bottle gets one too, as in "accepted Nitrate for Raj, promising 100 mL".
pub fn add_step(edit db: State, edit tx: Tx, id: Str, deed: Str, portion: Portion?, flow: Flow) {
  claim size(db, id) > size(old db, id)
  claim if portion is some(moved) { size(db, moved.bottle_id) > size(old db, moved.bottle_id) }

  water = portion else return add(edit db, edit tx, id, "{deed} it")
  ask = db.request(id).ask
  (volume, label) = (milliliters(water.volume), db.bottle(water.bottle_id).label)
  subject = "{db.names_on(ask).method} for {account.name_of(db, ask.asker_id)}"
  add(edit db, edit tx, id, "{deed} it, {flow.verb} {volume} {flow.preposition} bottle {label}")
  add(edit db, edit tx, water.bottle_id, "{deed} {subject}, {flow.verb} {volume}")
}
