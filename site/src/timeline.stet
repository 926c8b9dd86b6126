import ../../share/singapore
import ../../src/history { ShownEntry }

pub view Timeline(entries: List<ShownEntry>) {
  <section class="stack">
    <h2>"History"</h2>
    <Lines entries={entries} shows_year={false}/>
  </section>
}

// The history of a test, a point or a kind, which may go back years. It's none until it has come.
pub view DatedHistory(entries: List<ShownEntry>?) {
  if entries is some(lines) {
    if lines.is_empty() { <p class="muted">"No change to it has been recorded."</p> }
    <Lines entries={lines} shows_year={true}/>
  }
}

view Lines(entries: List<ShownEntry>, shows_year: Bool) {
  <ol class="timeline">
    for entry in entries {
      when = if shows_year {
        singapore.dated_text(entry.at)
      } else {
        singapore.moment_text(entry.at)
      }
      <li><p>"{entry.author} {entry.text}"</p><small>{when}</small></li>
    }
  </ol>
}
