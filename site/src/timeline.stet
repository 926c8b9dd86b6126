import ../../share/singapore
import ../../src/history { ShownEntry }

pub view Timeline(entries: List<ShownEntry>) {
  <section class="stack">
    <h2>"History"</h2>
    <ol class="timeline">
      for entry in entries {
        <li>
          <p>"{entry.author} {entry.text}"</p><small>{singapore.moment_text(entry.at)}</small>
        </li>
      }
    </ol>
  </section>
}
