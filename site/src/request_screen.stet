// One request, as the person who asked and the laboratory see it.
import ../../share/singapore
import ../../share/wording { age_limit, milliliters, span }
import ../../src/request_rows { ShownRequest }
import ../../src/request_water { Water }
import ../../src/requests
import ./bench_notes { BenchNotes }
import ./comparisons { Comparisons }
import ./layout { Shell }
import ./offers { Offers }
import ./parts { LimitLines }
import ./request_actions { Actions }
import ./progress { DeadlineLine, LateWarning, OutlookLine, StatusBadge }
import ./timeline { Timeline }

view RequestScreen(id: Text) at "/requests/{id}" in Shell {
  live page = await Server.requests.one(id)
  live request = @page.request

  <title>"{@request.method}, {@request.point}"</title>
  <header>
    <hgroup>
      <div class="row title-row">
        <h1>{@request.method}</h1>
        <StatusBadge status={@request.status}/>
        if @request.is_urgent { <span class="badge danger">"Urgent"</span> }
      </div>
      <p>"{@request.point}, sampled on {singapore.day_text(@request.day)}"</p>
    </hgroup>
  </header>
  <div class="with-aside">
    <div class="stack">
      if not @request.question.is_blank() {
        <blockquote class="question">
          <p>{@request.question}</p><small>{@request.asker}</small>
        </blockquote>
      }
      <Standing request={@request}><Actions page={@page}/></Standing>
      if @page.is_in_lab and @request.progress is :waiting(_) {
        <Offers request_id={id} point_id={@page.point_id} day={@request.day}/>
      }
      <Comparisons results={@page.comparisons} is_in_lab={@page.is_in_lab}/>
      if @page.is_in_lab { <BenchNotes subject_id={id}/> }
    </div>
    <aside class="stack">
      <Facts request={@request} water={@page.water} bottle_id={@page.bottle_id}/>
      <Timeline entries={@page.history}/>
    </aside>
  </div>
}

view Facts(request: ShownRequest, water: Water, bottle_id: Text?) {
  <dl class="facts">
    <div><dt>"Volume needed"</dt><dd>{milliliters(request.volume)}</dd></div>
    <div>
      <dt>"Maximum sample age"</dt>
      <dd>
        match water {
          :given(sample) => "{age_limit(sample.max_age_hours)}"
          :wanted(limits) => <LimitLines limits={limits}/>
        }
      </dd>
    </div>
    if request.age_at_start is some(age) {
      <div><dt>"Age when started"</dt><dd>{span(age)}</dd></div>
    }
    if request.bottle is some(label) {
      <div>
        <dt>"Bottle"</dt>
        <dd>
          if bottle_id is some(id) { <a href="/bottles/{id}">{label}</a> } else { "{label}" }
        </dd>
      </div>
    }
    if water is :given(sample) {
      <div><dt>"Kind of bottle"</dt><dd>{sample.kind}</dd></div>
      <div><dt>"Collected"</dt><dd>{singapore.exact_text(sample.collected_at)}</dd></div>
    }
  </dl>
}

// Says where the request stands, in a sentence or two. Its children are the buttons.
view Standing(request: ShownRequest, children: view()) {
  live volume = milliliters(request.volume)

  <section class="card stack standing">
    match request.progress {
      :waiting(outlook) => {
        <h2>"Waiting for a chemist to decide"</h2>
        <OutlookLine outlook={outlook}/>
      }
      :accepted(deadline) => {
        <h2>
          if deadline.has_passed {
            "The sample is now too old for this test"
          } else {
            "{@volume} has been set aside"
          }
        </h2>
        <DeadlineLine deadline={deadline}/>
      }
      :started(at) => {
        <h2>"The test is running"</h2>
        <p>"It was started on {singapore.moment_text(at)}."</p>
      }
      :reported(reading, comment) => {
        <h2>"Result"</h2>
        <p class="result"><strong>{reading}</strong>" {request.unit}"</p>
        if not comment.is_blank() { <p class="remark">{comment}</p> }
      }
      :declined(reason) => {
        <h2>"The laboratory has declined this"</h2>
        <p class="remark">{reason}</p>
      }
      :canceled(had_begun, reason) => {
        <h2>"Canceled"</h2>
        <p>
          if had_begun {
            "The test had begun, so its {@volume} is gone."
          } else {
            "No water was used."
          }
        </p>
        if not reason.is_blank() { <p class="remark">{reason}</p> }
      }
    }
    <LateWarning request={request}/>
    children()
  </section>
}
