// A chemist's decision on a waiting request: which bottle to give it, or whether to decline it.
import calls { Seen }
import server/backend { Now, Staff, Tx }
import ./access
import ./account
import ./bottles { ShownBottle }
import ./history
import ./matching { Fit, Prospect, Waiting }
import ./records { Ask, Reason }
import ./samples { Deadline }
import ./state { State }
import ./tickets { Ticket }
import ./workflow

// Another waiting request, which wants the same water.
pub data Rival { key id: Text, method: Text, asker: Text, volume: Int, is_urgent: Bool }

// What a chemist agrees to by accepting. If any of it has changed since they saw it, they're asked
// again. A change in the bottle's level that harms nobody isn't part of it.
pub data Terms {
  request_id: Text,
  bottle_id: Text,
  volume: Int,
  start_by: Moment?,
  left_short: List<Rival>,
  crowded: List<Rival>,
}

// A bottle of the wrong kind has no deadline.
pub data Offer { bottle: ShownBottle, fit: Fit, deadline: Deadline?, terms: Terms }

// Gives every bottle from the request's point and day, with the one to suggest first.
export query offers(staff: Staff, db: State, now: Now, id: Text) -> List<Offer> {
  claim if db.requests.row(id) is some(saved) and saved.stage is :waiting {
    succeeds
      and (every bottle_id: Text {
        samples.is_kept(db, bottle_id, saved.ask.point_id, saved.ask.day)
          == result.any(offer => offer.terms.bottle_id == bottle_id)
      })
      and (every offer in result {
        (offer.fit is :suitable) == samples.can_answer(db, offer.terms.bottle_id, saved.ask, now)
      })
      and if samples.has_bottle(db, saved.ask, now) { result[0].fit is :suitable }
  }

  claim if succeeds {
    every offer in result {
      db.requests.row(id) is some(saved)
        and db.methods.row(saved.ask.method_id) is some(method)
        and db.bottles.row(offer.terms.bottle_id) is some(bottle)
        and (offer.fit is :wrong_kind) == not method.limits.has(bottle.kind_id)
        and match method.limits.get(bottle.kind_id) {
          some(hours) => offer.deadline is some(due) and due.at == bottle.collected_at + 1h * hours
          none => offer.deadline is none
        }
    }
  }

  request = access.any_request(db, staff, id)
  if request.stage is :waiting { offers_for(db, id, request.ask, now) } else { [] }
}

pub fn offers_for(db: State, id: Str, ask: Ask, now: Moment) -> List<Offer> {
  claim every offer in result {
    offer.terms.bottle_id == offer.bottle.id
      and offer.terms.volume == db.methods.row(ask.method_id)?.volume
  }

  claim every offer in result {
    if samples.can_answer(db, offer.bottle.id, ask, now) {
      every other_id: Text {
        offer.terms.left_short.any(rival => rival.id == other_id)
          == samples.would_leave_short(db, id, ask, offer.bottle.id, other_id, now)
      }
    }
  }

  samples.prospects(db, id, ask, now).map(prospect => offer_of(db, id, ask, prospect, now))
}

fn offer_of(db: State, id: Str, ask: Ask, prospect: Prospect, now: Moment) -> Offer {
  (bottle_id, method) = (copy prospect.stock.id, db.method(ask.method_id))
  deadline = samples.deadline(prospect.stock, method, now)
  Offer {
    bottle: bottles.shown(db, bottle_id, db.bottle(bottle_id), now),
    fit: prospect.fit,
    deadline,
    terms: Terms {
      request_id: id,
      bottle_id,
      volume: method.volume,
      start_by: deadline?.at,
      left_short: prospect.left_short.map(other => rival_of(db, other)),
      crowded: prospect.crowded.map(other => rival_of(db, other)),
    },
  }
}

fn rival_of(db: State, other: Waiting) -> Rival {
  ask = db.request(other.id).ask
  Rival {
    id: other.id,
    method: db.names_on(ask).method,
    asker: account.name_of(db, ask.asker_id),
    volume: other.need.volume,
    is_urgent: ask.is_urgent,
  }
}

export mutation accept(staff: Staff, edit db: State, edit tx: Tx, seen: Seen<Terms>) {
  spec agreed = seen.value
  claim if succeeds {
    db.stage_of(agreed.request_id) is some(:accepted(portion))
      and portion.bottle_id == agreed.bottle_id
      and portion.volume == agreed.volume
  }

  // The chemist was warned of just those requests that had a bottle, and now have none.
  claim if succeeds {
    every other_id: Text {
      agreed.left_short.any(rival => rival.id == other_id)
        == has_lost_out(old db, db, other_id, (old tx).now)
    }
  }

  Terms { request_id: id, bottle_id, .. } = seen.value
  request = access.any_request(db, staff, id)

  // This comes first since its refusals say more than that something has changed.
  workflow.check_acceptable(
    request,
    db.method(request.ask.method_id),
    access.bottle(db, bottle_id),
    tx.now,
  )
  current = offers_for(db, id, request.ask, tx.now).first_where(it => it.bottle.id == bottle_id)
    else panic("an acceptable bottle is always offered")
  seen.check_unchanged(
    current.terms,
    message: "What this would mean has changed since you saw it, so it wasn't accepted. Look again.",
  )

  prove samples.can_answer(db, bottle_id, request.ask, tx.now)
  workflow.accept(edit db, id, bottle_id, tx.now)
  prove every other_id: Text {
    samples.would_leave_short(old db, id, request.ask, bottle_id, other_id, tx.now)
      == has_lost_out(old db, db, other_id, tx.now)
  } by {
    warning_comes_true(old db, db, id, request.ask, bottle_id, other_id, tx.now)
  }

  history.add_step(edit db, edit tx, id, "accepted", db.request(id).stage.promise(), :promised)
}

spec fn has_lost_out(before: State, after: State, id: Str, now: Moment) -> Bool {
  after.requests.row(id) is some(request)
    and request.stage is :waiting
    and samples.has_bottle(before, request.ask, now)
    and not samples.has_bottle(after, request.ask, now)
}

proof fn warning_comes_true(
  before: State,
  after: State,
  id: Str,
  ask: Ask,
  bottle_id: Str,
  other_id: Str,
  now: Moment,
) {
  require samples.can_answer(before, bottle_id, ask, now)
  require workflow.has_accepted(before, after, id, ask, bottle_id)
  claim samples.would_leave_short(before, id, ask, bottle_id, other_id, now)
    == has_lost_out(before, after, other_id, now)

  other = after.requests.row(other_id) else return
  prove every any_id: Text {
    any_id == bottle_id
      or samples.can_answer(after, any_id, other.ask, now)
        == samples.can_answer(before, any_id, other.ask, now)
  }
}

export mutation put_back(staff: Staff, edit db: State, edit tx: Tx, seen: Seen<Ticket>) {
  claim succeeds
    == (tickets.is_current(old db, seen.value)
      and (old db).stage_of(seen.value.id) is some(:accepted(_)))
  claim if succeeds {
    db.stage_of(seen.value.id) is some(:waiting)
      and workflow.frees_only_its_promise(old db, db, seen.value.id)
  }

  id = seen.value.id
  promised = access.any_request(db, staff, id).stage.promise()
  tickets.check_seen(db, seen)
  workflow.put_back(edit db, id)
  history.add_step(edit db, edit tx, id, "reopened", promised, :returned)
}

export mutation decline(
  staff: Staff,
  edit db: State,
  edit tx: Tx,
  seen: Seen<Ticket>,
  reason: Reason,
) {
  claim succeeds
    == (tickets.is_current(old db, seen.value)
      and (old db).stage_of(seen.value.id) is some(:waiting | :accepted(_)))
  claim if succeeds {
    db.stage_of(seen.value.id) is some(:declined(given))
      and given == reason
      and workflow.frees_only_its_promise(old db, db, seen.value.id)
  }

  id = seen.value.id
  promised = access.any_request(db, staff, id).stage.promise()
  tickets.check_seen(db, seen)
  workflow.decline(edit db, id, reason)
  history.add_step(edit db, edit tx, id, "declined", promised, :returned)
}
