// One bottle: where its water has gone, and what it can still be used for.
import calls
import ../../share/singapore
import ../../share/wording { milliliters, span }
import ../../src/bottle_care
import ../../src/bottles { Level }
import ../../src/kinds
import ../../src/points
import ./bench_notes { BenchNotes }
import ./bottle_forms { BottleEditor, MeasureForm, confirm_discard }
import ./gauge { BottleDrawing }
import ./layout { Shell }
import ./request_card { RequestCard }
import ./timeline { Timeline }

type Form = correct | measure

view BottleScreen(id: Text) at "/bottles/{id}" in Shell {
  live page = await Server.bottle_care.one(id)
  live kinds = await Server.kinds.list()
  live points = await Server.points.list()
  live bottle = @page.listed.bottle
  live measuring = calls.deciding_on(@page.listed.mark)
  live marks: List<bottles.Mark> = [@page.listed.mark]
  live discarding = calls.deciding_on(@marks)
  var open: Form? = none

  <title>"Bottle {@bottle.label}"</title>
  <header>
    <hgroup>
      <div class="row title-row">
        <h1>"Bottle {@bottle.label}"</h1>
        if @bottle.is_discarded { <span class="badge">"Discarded"</span> }
      </div>
      <p>"{@bottle.point}, collected on {singapore.exact_text(@bottle.collected_at)}"</p>
    </hgroup>
    <div class="row">
      if @bottle.is_discarded {
        <button on.click={@open = :measure}>"It's still here"</button>
        <button on.click={@open = :correct}>"Correct"</button>
      } else {
        <button on.click={@open = :measure}>"Measure"</button>
        <button on.click={@open = :correct}>"Correct"</button>
        <button
          on.click={
            if await confirm_discard("bottle {@bottle.label}", @marks) {
              await Server.bottle_care.discard(@discarding.seen)
            }
          }
        >
          "Discard"
        </button>
      }
    </div>
  </header>
  <div class="with-aside">
    <div class="stack">
      <Water level={@bottle.level}/>
      <GoodFor names={@page.listed.good_for}/>
      <section class="lane">
        <h2>"Promised to, or used for"</h2>
        if @page.requests.is_empty() { <p class="muted">"No request has any of its water."</p> }
        <ul class="tiles">
          for request in @page.requests { <RequestCard request={request} shows_asker={true}/> }
        </ul>
      </section>
      <BenchNotes subject_id={id}/>
    </div>
    <aside class="stack">
      <dl class="facts">
        <div><dt>"Kind"</dt><dd>{@bottle.kind}</dd></div>
        <div><dt>"Age"</dt><dd>{span(@bottle.age)}</dd></div>
        if not @bottle.shelf.is_blank() { <div><dt>"Stored in"</dt><dd>{@bottle.shelf}</dd></div> }
      </dl>
      <Timeline entries={@page.history}/>
    </aside>
  </div>
  match @open {
    some(:correct) => <BottleEditor
      id={id}
      details={@page.details}
      was_ever_promised={@page.was_ever_promised}
      is_discarded={@bottle.is_discarded}
      kinds={@kinds}
      points={@points}
      on.close={@open = none}
    />
    some(:measure) => <MeasureForm seen={@measuring.seen} on.close={@open = none}/>
    none => {}
  }
}

view Water(level: Level) {
  <section class="card water">
    <BottleDrawing level={level}/>
    <div>
      <p class="result">
        <strong>{milliliters(level.left)}</strong>" left of {milliliters(level.kept)}"
      </p>
      <dl class="facts">
        <div><dt class="key free">"Free"</dt><dd>{milliliters(level.free)}</dd></div>
        <div><dt class="key promised">"Promised"</dt><dd>{milliliters(level.promised)}</dd></div>
        <div><dt class="key">"Used by tests"</dt><dd>{milliliters(level.used)}</dd></div>
        <div><dt class="key">"Lost or discarded"</dt><dd>{milliliters(level.lost)}</dd></div>
      </dl>
    </div>
  </section>
}

view GoodFor(names: List<Text>) {
  <section class="stack">
    <h2>"Still fresh and full enough for"</h2>
    <div class="row good-for">
      if names.is_empty() { <p class="muted">"No further test."</p> }
      for name in names { <span class="badge success">{name}</span> }
    </div>
  </section>
}
