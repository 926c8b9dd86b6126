// Who did what to each bottle and request.
import server/backend { Tx }
import ./account
import ./records { Entry }
import ./state { State }

pub data ShownEntry { key id: Text, author: Text, at: Moment, text: Text }

pub fn add(edit db: State, edit tx: Tx, subject_id: Str, text: Str) {
  db.history.insert((subject_id, tx.new_id()), Entry { author_id: tx.user_id, at: tx.now, text })
}

// Gives the oldest first.
pub fn of(db: State, subject_id: Str) -> List<ShownEntry> {
  db.history.all().under(subject_id).map(row => shown(db, row.key().1, row.value()))
}

pub fn shown(db: State, id: Str, entry: Entry) -> ShownEntry {
  ShownEntry { id, author: account.name_of(db, entry.author_id), at: entry.at, text: entry.text }
}
