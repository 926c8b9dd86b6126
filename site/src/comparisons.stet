import ../../share/singapore
import ../../src/comparing { Comparison }
import ./progress { LateWarning }

// Other results for a request's test and sampling point.
pub view Comparisons(results: List<Comparison>, is_in_lab: Bool) {
  <section class="card stack comparisons">
    <div class="row">
      <h2>"Results to compare"</h2>
      if not is_in_lab {
        <small class="muted end">"Only from your own requests"</small>
      }
    </div>
    if results.is_empty() {
      <p class="muted">"No results to compare"</p>
    } else {
      <ul class="list">
        for line in results key line.request.id {
          Comparison { request, sample } = line
          <li>
            <div>
              <a href="/requests/{request.id}">{singapore.exact_text(sample.collected_at)}</a>
              <small>{sample.kind}</small>
              <LateWarning request={request}/>
            </div>
            if request.progress is :reported(reading, _) {
              <span class="reading"><strong>{reading}</strong>" {request.unit}"</span>
            }
          </li>
        }
      </ul>
    }
  </section>
}
