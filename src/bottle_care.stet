// Looking after a bottle once it's logged: correcting it, measuring it and discarding it.
import calls { Edit, Seen }
import time
import server/backend { Now, Staff, Tx }
import ../share/singapore
import ../share/wording { milliliters }
import ./access
import ./bottles { BottleDetails, ListedBottle, Mark }
import ./contents { Contents }
import ./volumes { Amount, Volume }
import ./history { Parts, ShownEntry }
import ./records { Bottle, Caption, Portion }
import ./request_rows { ShownRequest }
import ./state { State }
import ./twins
import ./workflow

// `requests` are those that it's promised to or was used for.
pub data BottlePage {
  listed: ListedBottle,
  details: BottleDetails,
  was_ever_promised: Bool,
  requests: List<ShownRequest>,
  history: List<ShownEntry>,
}

export query one(_: Staff, db: State, now: Now, id: Text) -> BottlePage {
  claim if succeeds {
    every row in result.requests { request_rows.matches_record(db, row) }
  }

  bottle = access.bottle(db, id)
  served = db.requests.all_with_key(it => it.bottle, id)
  BottlePage {
    listed: bottles.listed(db, id, now),
    details: details_of(bottle),
    was_ever_promised: bottle.contents.was_ever_promised(),
    requests: served.map(row => request_rows.shown(db, row.key(), row.value(), now)),
    history: history.of(db, id),
  }
}

fn details_of(bottle: Bottle) -> BottleDetails {
  BottleDetails {
    label: bottle.label,
    kind_id: bottle.kind_id,
    point_id: bottle.point_id,
    day: bottle.day(),
    time_of_day: singapore.time_of(bottle.collected_at),
    volume: bottle.contents.kept,
    shelf: bottle.shelf,
  }
}

// The proof that this keeps the rules is fragile. It broke once when a helper gained a claim, and
// once when a helper in twins.stet gained loops. So run `stet prove --thorough` after a change to
// anything that this calls. The report may blame `history.add` and `age_its_requests`, but look
// first at the helper that changed.
export mutation correct(
  _: Staff,
  edit db: State,
  edit tx: Tx,
  id: Text,
  change: Edit<BottleDetails>,
) -> BottleDetails {
  claim if succeeds { identical(db, old db) or bottles.is_saved_as(db, id, result) }
  claim if succeeds { brings_no_water_back(old db, db, id) }
  claim if succeeds { only_ages_if_discarded(old db, db, id) }

  // However much of a bottle is promised, used or discarded, it can be found to be older.
  claim if is_only_older(old db, id, change, (old tx).now) { succeeds }

  was = access.bottle(db, id)
  details = change.over(details_of(was))
  if details == details_of(was) { return details }
  bottle = corrected(db, id, was, details, tx.now)
  db.bottles.put(id, bottle)
  history.add(edit db, edit tx, id, describe_correction(db, was, bottle))
  if bottle.collected_at != was.collected_at { age_its_requests(edit db, edit tx, id, was, bottle) }

  details
}

spec fn brings_no_water_back(before: State, after: State, id: Str) -> Bool {
  lost_from(after, id) == lost_from(before, id)
    and (lost_from(after, id) == 0 or left_in(after, id) == left_in(before, id))
}

// All that can change in a discarded bottle is its time, to an earlier one on the same day.
spec fn only_ages_if_discarded(before: State, after: State, id: Str) -> Bool {
  if before.bottles.row(id) is some(was) and was.is_discarded {
    after.bottles.row(id) is some(saved)
      and saved == Bottle { ..was, collected_at: saved.collected_at }
      and saved.collected_at <= was.collected_at
      and saved.day() == was.day()
  }
}

// The form is up to date, and all that it changes is the time of day, to an earlier one.
spec fn is_only_older(db: State, id: Str, change: Edit<BottleDetails>, now: Moment) -> Bool {
  db.bottles.row(id) is some(bottle)
    and bottle.day().year >= 2000
    and any time_of_day: time.TimeOfDay {
      singapore.moment_at(bottle.day(), time_of_day) < bottle.collected_at <= now
        and identical(change, Edit.of(details_of(bottle), BottleDetails {
          ..details_of(bottle),
          time_of_day,
        }))
    }
}

// Gives the bottle with those details, unless one of the changes isn't allowed.
fn corrected(db: State, id: Str, was: Bottle, details: BottleDetails, now: Moment) -> Bottle {
  if was.is_discarded { check_is_only_earlier(was, details) }
  twins.check_is_free(db, :bottle, id, details.label)
  if details.kind_id != was.kind_id { check_new_kind(db, was, details.kind_id) }
  if details.point_id != was.point_id { _ = access.active_point(db, details.point_id) }

  collected_at = bottles.collection_time(details, now)
  check_origin(was, details.point_id, collected_at)
  contents = with_kept(was, details.volume)
  Bottle {
    ..was,
    label: details.label,
    kind_id: details.kind_id,
    point_id: details.point_id,
    collected_at,
    shelf: details.shelf,
    contents,
  }
}

fn check_is_only_earlier(discarded: Bottle, details: BottleDetails) {
  retimed = BottleDetails { ..details_of(discarded), time_of_day: details.time_of_day }
  if details != retimed
      or singapore.moment_at(details.day, details.time_of_day) > discarded.collected_at {
    fail calls.invalid(
      "Bottle {discarded.label} has been discarded. Only its time can be corrected, to an earlier one on the same day."
    )
  }
}

fn check_new_kind(db: State, was: Bottle, kind_id: Str) {
  if was.contents.was_ever_promised() {
    fail calls.invalid(
      "Water from this bottle has been promised, so its kind can't be changed. If the kind is wrong, discard it and log it again under a new label."
    )
  }

  _ = access.active_kind(db, kind_id)
}

fn check_origin(was: Bottle, point_id: Str, collected_at: Moment) {
  if collected_at > was.collected_at and was.contents.was_ever_promised() {
    fail calls.invalid(
      "Water from this bottle has been promised, so its collection time can't be made later. If the time is wrong, discard it and log it again under a new label."
    )
  }

  is_moved = point_id != was.point_id or singapore.day_of(collected_at) != was.day()
  if is_moved and (was.contents.promised > 0 or was.contents.used > 0) {
    fail calls.invalid(
      "Water from this bottle has been promised or used, so its sampling point and its day can't be changed."
    )
  }
}

// Passes a bottle's new time on to each request that holds or has used its water. The rules on
// history and on limits are proved from this claim, and the claim from the loop's invariant.
fn age_its_requests(edit db: State, edit tx: Tx, bottle_id: Str, was: Bottle, bottle: Bottle) {
  claim every id: Text {
    if (old db).stage_of(id)?.portion()?.bottle_id == bottle_id {
      is_aged(old db, db, id, was.collected_at - bottle.collected_at)
    } else {
      is_left_alone(old db, db, id)
    }
  }

  older_by = was.collected_at - bottle.collected_at
  (from, to) = (singapore.exact_text(was.collected_at), singapore.exact_text(bottle.collected_at))
  line = "corrected bottle {bottle.label}'s collection time from {from} to {to}"
  served = db.requests.all_with_key(it => it.bottle, bottle_id).keys()
  for done, request_id in served {
    invariant every id: Text {
      if served[..done].has(id) {
        is_aged(old db, db, id, older_by)
      } else {
        is_left_alone(old db, db, id)
      }
    }

    workflow.bring_deadline_forward(edit db, request_id, older_by)
    history.add(edit db, edit tx, request_id, line)
  }
}

spec fn is_aged(before: State, after: State, id: Str, by: Duration) -> Bool {
  workflow.is_brought_forward(before, after, id, by)
    and history.size(after, id) > history.size(before, id)
}

spec fn is_left_alone(before: State, after: State, id: Str) -> Bool {
  identical(after.requests.row(id), before.requests.row(id))
    and history.size(after, id) == history.size(before, id)
}

fn with_kept(bottle: Bottle, kept: Volume) -> Contents {
  contents = bottle.contents
  if kept == contents.kept { return contents }

  // Otherwise the bottle could be given more than it was last seen to hold.
  if contents.lost > 0 {
    fail calls.invalid(
      "This bottle has been measured since, so measure it again instead. {how_to_relog(bottle)}",
      field: "volume",
    )
  }

  committed = contents.promised + contents.used
  if kept < committed {
    fail calls.invalid(
      "{milliliters(committed)} has already been promised or used.",
      field: "volume",
    )
  }

  contents.relogged(kept)
}

// The logged volume can't be corrected until any loss or discard has been taken back.
fn how_to_relog(bottle: Bottle) -> Text {
  if bottle.contents.lost == 0 and not bottle.is_discarded {
    return "If the volume was logged wrongly, correct that."
  }

  with_no_loss = milliliters(bottle.contents.kept - bottle.contents.used)
  "If the volume was logged wrongly, first measure it as {with_no_loss}, and then correct that."
}

fn describe_correction(db: State, was: Bottle, bottle: Bottle) -> Text {
  history.describe_changes(parts_of(db, was), parts_of(db, bottle))
}

fn parts_of(db: State, bottle: Bottle) -> Parts {
  [
    ("label", bottle.label),
    ("kind", db.kind(bottle.kind_id).name),
    ("sampling point", db.point(bottle.point_id).name),
    ("collection time", singapore.exact_text(bottle.collected_at)),
    ("volume", milliliters(bottle.contents.kept)),
    ("place", "“{bottle.shelf}”"),
  ]
}

// This also brings back a bottle that was marked as discarded by mistake.
export mutation measure(
  _: Staff,
  edit db: State,
  edit tx: Tx,
  seen: Seen<Mark>,
  left: Amount,
  reason: Caption,
) {
  claim if succeeds {
    left_in(old db, seen.value.id) == seen.value.left and left_in(db, seen.value.id) == left
  }

  id = seen.value.id
  var bottle = access.bottle(db, id)
  seen.check_unchanged(bottles.mark_of(db, id, bottle, tx.now))
  (was_left, most) = (bottle.contents.left(), bottle.contents.kept - bottle.contents.used)
  if left < bottle.contents.promised { fail still_promised(bottle) }
  if left > most {
    message = "It can't hold more than {milliliters(most)}. {how_to_relog(bottle)}"
    fail calls.invalid(message, field: "left")
  }

  bottle.contents = bottle.contents.measured(left)
  bottle.is_discarded = false
  db.bottles.put(id, bottle)
  why = if reason.is_blank() { "" } else { ": {reason}" }
  history.add(
    edit db,
    edit tx,
    id,
    "measured {milliliters(left)}, where the log had {milliliters(was_left)}{why}",
  )
}

spec fn lost_from(db: State, id: Str) -> Int? { db.bottles.row(id)?.contents.lost }
spec fn left_in(db: State, id: Str) -> Int? { db.bottles.row(id)?.contents.left() }

// Either all of these bottles are discarded, or none is.
export mutation discard(_: Staff, edit db: State, edit tx: Tx, seen: Seen<List<Mark>>) {
  claim if succeeds {
    every mark in seen.value { left_in(old db, mark.id) == mark.left }
  }

  seen.check_unchanged(
    seen.value.map(mark => bottles.mark_of(db, mark.id, access.bottle(db, mark.id), tx.now))
  )

  // The invariants carry the rules on history and on collection times through the loop.
  for mark in seen.value {
    invariant every id: Text { history.size(db, id) >= history.size(old db, id) }

    invariant every id: Text {
      db.bottles.row(id) == (old db).bottles.row(id)
        or history.size(db, id) > history.size(old db, id)
    }

    invariant every id: Text {
      db.bottles.row(id)?.collected_at == (old db).bottles.row(id)?.collected_at
    }

    pour_away(edit db, edit tx, mark.id)
  }
}

fn pour_away(edit db: State, edit tx: Tx, id: Str) {
  var bottle = db.bottle(id)
  if bottle.is_discarded { return }
  if bottle.contents.promised > 0 { fail still_promised(bottle) }
  left = bottle.contents.left()
  bottle.contents = bottle.contents.measured(0)
  bottle.is_discarded = true
  db.bottles.put(id, bottle)
  history.add(edit db, edit tx, id, "discarded it, with {milliliters(left)} left")
}

fn still_promised(bottle: Bottle) -> calls.CallError {
  promised = milliliters(bottle.contents.promised)
  calls.invalid(
    "{promised} of bottle {bottle.label} is promised. First return its accepted requests to waiting, or decline them."
  )
}
