import icons { Icon }
import ../../share/singapore
import ../../src/notes

// The laboratory's notes on a request or a bottle.
pub view BenchNotes(subject_id: Text) {
  live notes = Server.notes.list(subject_id)

  <section class="card stack bench-notes">
    <div class="row">
      <h2>"Bench notes"</h2>
      <small class="fact muted end">
        <Icon name={icons.lock}/>"Only the laboratory sees these"
      </small>
    </div>
    for note in @notes else [] {
      <div>
        <p class="remark">{note.text}</p>
        <small class="muted">"{note.author}, {singapore.moment_text(note.at)}"</small>
      </div>
    }
    // An operator may use this computer next, so an unsent note isn't kept on it.
    <form
      data-never-store=""
      on.submit={
        await Server.notes.add(subject_id, form)
        form.reset()
      }
    >
      <div>
        <textarea
          name="text"
          aria-label="New bench note"
          placeholder="Dilutions, blanks, anything odd…"
          required
        ></textarea>
      </div>
      <div><button>"Add the note"</button></div>
    </form>
  </section>
}
