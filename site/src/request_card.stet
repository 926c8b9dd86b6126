import icons { Icon }
import ../../share/singapore
import ../../share/wording { milliliters }
import ../../src/request_rows { ShownRequest }
import ./progress { DeadlineLine, LateWarning, OutlookLine, StatusBadge }

// A request in a list, which links to its screen. Its children are further lines.
pub view RequestCard(request: ShownRequest, shows_asker: Bool = false, children: view()) {
  <li>
    <a class="card request-card" href="/requests/{request.id}">
      <span class="card-title">
        <strong>{request.method}</strong>
        if request.is_urgent and request.status is :waiting | :accepted | :running {
          <span class="badge danger">"Urgent"</span>
        }
        if request.status is not :waiting { <StatusBadge status={request.status}/> }
      </span>
      <small class="muted">
        "{request.point} · {singapore.short_day(request.day)}"
        if shows_asker { " · {request.asker}" }
      </small>
      <span class="card-facts">
        <CardFacts request={request}/><LateWarning request={request}/> children()
      </span>
    </a>
  </li>
}

view CardFacts(request: ShownRequest) {
  live water = "{milliliters(request.volume)} from bottle {request.bottle else ""}"

  match request.progress {
    :waiting(outlook) => <OutlookLine outlook={outlook}/>
    :accepted(deadline) => {
      <DeadlineLine deadline={deadline}/>
      <span class="fact"><Icon name={icons.milk}/>{@water}</span>
    }
    :started(at) => {
      <span class="fact"><Icon name={icons.play}/>"Started {singapore.moment_text(at)}"</span>
      <span class="fact"><Icon name={icons.milk}/>{@water}</span>
    }
    :reported(reading, _) => <span class="result"><strong>{reading}</strong>" {request.unit}"</span>
    :declined(reason) | :canceled(_, reason) => <span class="excerpt">{reason}</span>
  }
}
