// Which bottle can answer a request, and what that would leave for the others. Everything here is
// about the bottles and the waiting requests of one sampling point and day.
import ./volumes { Amount, Volume }
import ./records { Hours, Limits }

// What a test needs, and what a bottle has to offer.
pub data Need { volume: Volume, limits: Limits }
pub data Stock { id: Text, kind_id: Text, collected_at: Moment, free: Amount }

// Another request that's waiting for the same water.
pub data Waiting { id: Text, need: Need }

pub type Fit = suitable | too_little | too_old | wrong_kind

// The last moment at which a test may start. There's none for a kind that it doesn't take.
pub fn start_by(limits: Limits, kind_id: Str, collected_at: Moment) -> Moment? {
  claim (result is none) == not limits.has(kind_id)
  claim if result is some(at) {
    limits.get(kind_id) is some(hours) and at - collected_at <= 1h * hours
  }

  collected_at + 1h * (try limits.get(kind_id))
}

pub fn fit(need: Need, stock: Stock, now: Moment) -> Fit {
  spec is_taken = need.limits.has(stock.kind_id)
  spec is_fresh =
    need.limits.get(stock.kind_id) is some(hours) and now <= stock.collected_at + 1h * hours
  claim (result is :suitable) == (is_fresh and need.volume <= stock.free)
  claim (result is :too_old) == (is_taken and not is_fresh)
  claim (result is :wrong_kind) == not is_taken

  latest = start_by(need.limits, stock.kind_id, stock.collected_at) else return :wrong_kind
  if now > latest { return :too_old }
  if need.volume > stock.free { :too_little } else { :suitable }
}

// Sorts the latest start time first. Bottles of the wrong kind have none, and go freshest first.
pub fn lateness(need: Need, stock: Stock, now: Moment) -> Duration {
  now - (start_by(need.limits, stock.kind_id, stock.collected_at) else stock.collected_at)
}

fn can_serve(need: Need, stocks: [Stock], now: Moment) -> Bool {
  claim result == any stock in stocks { fit(need, stock, now) is :suitable }

  stocks.any(stock => suits(need, stock, now))
}

// The volume goes first, since looking up a limit takes far longer.
pub fn suits(need: Need, stock: Stock, now: Moment) -> Bool {
  claim result == (fit(need, stock, now) is :suitable)

  need.volume <= stock.free and fit(need, stock, now) is :suitable
}

// What would happen if a request were given water from one bottle.
pub data Prospect {
  stock: Stock,
  fit: Fit,
  // These have a bottle now, and would have none.
  left_short: List<Waiting> = [],
  // Each of these would still have a bottle, but no way was found to serve them all.
  crowded: List<Waiting> = [],
}

// Gives a prospect for each bottle, with the best first. That's a suitable one if there is one, and
// of those it harms the fewest other requests, then leaves the most time, then is the emptiest.
pub fn prospects(need: Need, stocks: [Stock], others: [Waiting], now: Moment) -> List<Prospect> {
  claim result.size == stocks.size
  claim if can_serve(need, stocks, now) { result[0].fit is :suitable }

  // Each bottle has a prospect, and each prospect is that of a bottle.
  claim every stock in stocks { result.any(found => found.stock == stock) }
  claim every found in result {
    any chosen in 0..stocks.size { is_prospect(found, need, stocks, chosen, others, now) }
  }

  // Bottles of the wrong kind come last.
  claim every i in 1..result.size {
    result[i - 1].fit is not :wrong_kind or result[i].fit is :wrong_kind
  }

  // The suggested bottle never leaves more requests short than another would.
  claim every other in result {
    if other.fit is :suitable { result[0].left_short.size <= other.left_short.size }
  }

  choices = others.map(other => stocks.count(stock => suits(other.need, stock, now)))
  var all =
    List.filled_by(stocks.size, chosen => prospect(need, stocks, chosen, others, choices, now))
  all.sort_by(
    it => (
      Int(it.fit),
      it.left_short.size,
      it.crowded.size,
      lateness(need, it.stock, now),
      it.stock.free,
    )
  )
  all
}

// `choices` has the number of bottles that suit each of the others.
fn prospect(
  need: Need,
  stocks: [Stock],
  chosen: Int,
  others: [Waiting],
  choices: [Int],
  now: Moment,
) -> Prospect {
  require 0 <= chosen < stocks.size
  claim is_prospect(result, need, stocks, chosen, others, now)

  stock = stocks[chosen]
  verdict = fit(need, stock, now)
  if verdict is not :suitable { return Prospect { stock, fit: verdict } }

  var after = stocks.list()
  after[chosen].free -= need.volume
  left_short = others.filter(
    other => can_serve(other.need, stocks, now) and not can_serve(other.need, after, now)
  )
  crowded = crowd(others, choices, stock, after, chosen, now)
  Prospect { stock, fit: verdict, left_short, crowded }
}

// A request that would still have a bottle, and how many it would have.
data Contender { request: read Waiting, choices: Int }

// Gives the requests that may not fit together, once `stock` has become `after[chosen]`.
fn crowd(
  others: [Waiting],
  choices: [Int],
  stock: Stock,
  after: [Stock],
  chosen: Int,
  now: Moment,
) -> List<Waiting> {
  linked = linked_kinds(stock.kind_id, others)
  var rest = List<Contender>()
  for i, other in others {
    loses_it = suits(other.need, stock, now) and not suits(other.need, after[chosen], now)
    left = if loses_it { choices[i] - 1 } else { choices[i] }
    if left > 0 and takes_any(other.need, linked) {
      rest.push(Contender { request: other, choices: left })
    }
  }

  has_rival = rest.any(it => suits(it.request.need, stock, now))
  if has_rival and not finds_room_for_all(rest, after, now) {
    rest.map(it => copy it.request)
  } else {
    []
  }
}

// Gives the kind, the other kinds of each request that takes it, and so on in turn. Taking water
// from that kind can't harm a request that takes none of them.
fn linked_kinds(kind_id: Str, others: [Waiting]) -> Set<Text> {
  var linked = Set<Text>()
  linked.add(kind_id)
  loop {
    found = linked.size
    for other in others {
      if not takes_any(other.need, linked) { continue }
      for id, _ in other.need.limits { linked.add(id) }
    }

    if linked.size == found { return linked }
  }
}

fn takes_any(need: Need, kind_ids: Set<Text>) -> Bool {
  need.limits.any((id, _) => kind_ids.has(id))
}

pub spec fn is_prospect(
  found: Prospect,
  need: Need,
  stocks: [Stock],
  chosen: Int,
  others: [Waiting],
  now: Moment,
) -> Bool {
  require 0 <= chosen < stocks.size

  found.stock == stocks[chosen]
    and found.fit == fit(need, stocks[chosen], now)
    and (every short in found.left_short {
      (any other in others { identical(other, short) })
        and is_left_short(short.need, stocks, chosen, need.volume, now)
    })
    and if found.fit is :suitable {
      every other in others {
        found.left_short.has(other) == is_left_short(other.need, stocks, chosen, need.volume, now)
      }
    }
}

// The chosen bottle is the only one that suits `other`, and wouldn't once `taken` had gone from it.
pub spec fn is_left_short(
  other: Need,
  stocks: [Stock],
  chosen: Int,
  taken: Int,
  now: Moment,
) -> Bool {
  require 0 <= chosen < stocks.size

  stocks[chosen].free - taken < other.volume
    and every i in 0..stocks.size { (fit(other, stocks[i], now) is :suitable) == (i == chosen) }
}

// Trying every way to share out the bottles could take hours, so this tries one good way: the
// requests with the least choice go first, each into the emptiest bottle that will do. It can miss
// a way that exists, which only causes a needless warning.
fn finds_room_for_all(contenders: [Contender], stocks: [Stock], now: Moment) -> Bool {
  var remaining = stocks.list()
  for contender in contenders.sorted_by(it => (it.choices, -it.request.need.volume)) {
    need = contender.request.need
    remaining.sort_by(stock => stock.free)
    emptiest = remaining.find_where(it => suits(need, it, now)) else return false
    remaining[emptiest].free -= need.volume
  }

  true
}
