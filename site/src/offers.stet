// The bottles that a chemist could give to a waiting request.
import calls
import icons { Icon }
import locale
import time
import widgets/dialog
import ../../share/singapore
import ../../share/wording { milliliters }
import ../../src/deciding { Offer, Rival, Terms }
import ./gauge { Gauge }
import ./progress { DeadlineLine }

pub view Offers(request_id: Text, point_id: Text, day: time.Date) {
  live offers = Server.deciding.offers(request_id)

  if @offers is some(offers) {
    <section class="stack">
      <div class="row">
        <h2>"Bottles from that point and day"</h2>
        if not offers.is_empty() {
          <small class="end muted legend">
            <span class="key promised">"Promised"</span>
            <span class="key taking">"This test"</span>
            <span class="key free">"Free"</span>
          </small>
        }
      </div>
      if offers.is_empty() {
        <p class="empty">
          <span>
            "None is in storage. If there's one in the fridge, "
            <a href="/bottles?logging=true&point={point_id}&day={day}">"log it"</a> "."
          </span>
        </p>
      }
      for i, offer in offers key offer.bottle.id { <OfferCard offer={offer} is_first={i == 0}/> }
    </section>
  }
}

view OfferCard(offer: Offer, is_first: Bool) {
  live bottle = offer.bottle
  live is_suitable = offer.fit is :suitable
  live free = milliliters(@bottle.level.free)

  <article class="card stack offer" class.unsuitable={not @is_suitable}>
    <div class="row">
      <h3><a href="/bottles/{@bottle.id}">{@bottle.label}</a></h3>
      match offer.fit {
        :suitable => if is_first { <span class="badge success">"Suggested"</span> }
        :too_little => <span class="badge danger">"Not enough"</span>
        :too_old => <span class="badge danger">"Too old"</span>
        :wrong_kind => <span class="badge danger">"Wrong kind of bottle"</span>
      }
      <small class="muted end">
        "{@bottle.kind} · Collected {singapore.moment_text(@bottle.collected_at)}"
        if not @bottle.shelf.is_blank() { " · {@bottle.shelf}" }
      </small>
    </div>
    <Gauge level={@bottle.level} taking={if @is_suitable { offer.terms.volume } else { 0 }}/>
    <div class="row">
      <div class="offer-facts">
        <span class="fact">
          <Icon name={icons.droplet}/>
          if @is_suitable {
            "{@free} free, and {milliliters(@bottle.level.free - offer.terms.volume)} after this"
          } else {
            "{@free} free"
          }
        </span>
        if offer.deadline is some(deadline) { <DeadlineLine deadline={deadline}/> }
      </div>
      if @is_suitable {
        <AcceptButton offer={offer} class="end" class.primary={is_first}/>
      }
    </div>
    <Warning words="This would leave too little for:" rivals={offer.terms.left_short}/>
    <Warning words="There may not be enough left for all of these:" rivals={offer.terms.crowded}/>
  </article>
}

view Warning(words: Str, rivals: List<Rival>) {
  if not rivals.is_empty() {
    <div class="alert warning">
      <Icon name={icons.triangle_alert}/>
      <div>
        <p>{words}</p>
        <ul>
          for rival in rivals {
            <li><a href="/requests/{rival.id}">{described(rival)}</a></li>
          }
        </ul>
      </div>
    </div>
  }
}

view AcceptButton(offer: Offer, ...button) {
  live decision = calls.deciding_on(offer.terms)

  <button
    on.click={if await is_sure(offer.terms) { await Server.deciding.accept(@decision.seen) }}
    ...
  >
    "Accept with {offer.bottle.label}"
  </button>
}

// Asks first if there's a warning.
fn is_sure(terms: Terms) -> Bool {
  var sentences = List<Text>()
  if not terms.left_short.is_empty() {
    sentences.push(
      "This would leave too little for {locale.list(terms.left_short.map(described))}."
    )
  }

  if not terms.crowded.is_empty() {
    sentences.push(
      "There may not be enough left for all of {locale.list(terms.crowded.map(described))}."
    )
  }

  if sentences.is_empty() { return true }
  await dialog.confirm(
    "Accept it anyway?",
    detail: sentences.join(" "),
    accept: "Accept anyway",
    decline: "Go back",
  )
}

fn described(rival: Rival) -> Text {
  urgency = if rival.is_urgent { "urgent " } else { "" }
  "{rival.asker}'s {urgency}{rival.method} ({milliliters(rival.volume)})"
}
