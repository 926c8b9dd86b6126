// Bench notes on a request or a bottle. They're for the laboratory alone, so they're kept apart
// from the history, and writing one changes nothing that an operator is sent.
import calls
import server/backend { Staff, Tx }
import server/private_rows { Private }
import ./access
import ./history { ShownEntry }
import ./records { Entry }
import ./state { State }

pub type NoteText = Text
  where not it.is_blank() and it.char_count() <= 4_000, "Write a note of up to 4,000 characters."

export query list(staff: Staff, db: State, subject_id: Text) -> List<ShownEntry> {
  access.bench_notes(db, staff, subject_id).map(((id, note)) => history.shown(db, id, note))
}

export mutation add(staff: Staff, edit db: State, edit tx: Tx, subject_id: Text, text: NoteText) {
  claim db.differs_only_in_notes(old db)

  if not db.requests.has(subject_id) and not db.bottles.has(subject_id) {
    fail calls.not_found("There's no such request or bottle.")
  }

  note = Entry { author_id: tx.user_id, at: tx.now, text }
  db.add_note(staff, (subject_id, tx.new_id()), Private(access.laboratory, note))
}
