// The laboratory's log of the bottles that it has kept.
import calls
import fields
import text_search
import time
import extra/data_table { Query, ServerPage }
import server/backend { Now, Staff, Tx }
import ../share/singapore
import ../share/wording { milliliters }
import ./access
import ./contents { Contents }
import ./volumes { Volume }
import ./history
import ./lists
import ./records { Bottle, Caption, Label }
import ./samples
import ./state { State }
import ./twins

// What a chemist enters. The day and the time are Singapore's.
pub data BottleDetails {
  label: Label,
  kind_id: Text,
  point_id: Text,
  day: time.Date,
  time_of_day: time.TimeOfDay,
  volume: Volume,
  shelf: Caption,
}

// A bottle's water, in mL. What's `left` is either `promised` or `free`.
pub data Level { kept: Int, left: Int, promised: Int, free: Int, used: Int, lost: Int }

pub data ShownBottle {
  key id: Text,
  label: Text,
  kind: Text,
  point: Text,
  collected_at: Moment,
  age: time.Seconds,
  shelf: Text,
  level: Level,
  is_discarded: Bool,
}

pub fn shown(db: State, id: Str, bottle: Bottle, now: Moment) -> ShownBottle {
  Contents { kept, promised, used, lost, .. } = bottle.contents
  (left, free) = (bottle.contents.left(), bottle.contents.free())
  ShownBottle {
    id,
    label: bottle.label,
    kind: db.kind(bottle.kind_id).name,
    point: db.point(bottle.point_id).name,
    collected_at: bottle.collected_at,
    age: now - bottle.collected_at,
    shelf: bottle.shelf,
    level: Level { kept, left, promised, free, used, lost },
    is_discarded: bottle.is_discarded,
  }
}

// What a decision to measure or discard a bottle rests on. `wanted_by` counts the waiting requests
// that it would suit.
pub data Mark { id: Text, left: Int, wanted_by: Int }

pub fn mark_of(db: State, id: Str, bottle: Bottle, now: Moment) -> Mark {
  Mark { id, left: bottle.contents.left(), wanted_by: samples.wanted_by(db, id, bottle, now) }
}

// `good_for` names the tests that it's still fresh and full enough for.
pub data ListedBottle { bottle: ShownBottle, mark: Mark, good_for: List<Text> }

pub ListedBottle is fields.Fields

pub fn listed(db: State, id: Str, now: Moment) -> ListedBottle {
  bottle = db.bottle(id)
  ListedBottle {
    bottle: shown(db, id, bottle, now),
    mark: mark_of(db, id, bottle, now),
    good_for: samples.good_for(db, id, bottle, now),
  }
}

pub type Whereabouts = kept | discarded

export query list(
  _: Staff,
  db: State,
  now: Now,
  showing: Whereabouts,
  query: Query,
) -> ServerPage<ListedBottle> {
  oldest_first = match showing {
    :kept => db.bottles.all_by(it => it.kept)
    :discarded => db.bottles.all_by(it => it.discarded)
  }

  var found = oldest_first.map(row => shown(db, row.key(), row.value(), now))
  words = lists.search_words(query)
  found.retain(
    bottle => words.all(
      word => text_search.contains(
        "{bottle.label} {bottle.kind} {bottle.point} {bottle.shelf}",
        word,
      )
    )
  )
  order = lists.order(query, "-collected_at")
  match order.field {
    "label" => found.sort_by(bottle => text_search.fold(bottle.label))
    "kind" => found.sort_by(bottle => text_search.fold(bottle.kind))
    "point" => found.sort_by(bottle => text_search.fold(bottle.point))
    "free" => found.sort_by(bottle => bottle.level.free)
    else => {}
  }

  if order.is_descending { found.reverse() }
  page = query.page_of(found)
  ServerPage {
    rows: page.rows.map(it => listed(db, it.id, now)),
    total: page.total,
    query: page.query,
  }
}

// The day that a new bottle's form begins with.
export query today(_: Staff, now: Now) -> time.Date { singapore.day_of(now) }

export mutation log(_: Staff, edit db: State, edit tx: Tx, details: BottleDetails) -> Text {
  claim if succeeds { is_saved_as(db, result, details) }

  id = tx.new_id()
  _ = access.active_kind(db, details.kind_id)
  _ = access.active_point(db, details.point_id)
  twins.check_is_free(db, :bottle, id, details.label)
  bottle = Bottle {
    label: details.label,
    kind_id: details.kind_id,
    point_id: details.point_id,
    collected_at: collection_time(details, tx.now),
    shelf: details.shelf,
    contents: Contents { kept: details.volume },
  }

  db.bottles.insert(id, bottle)
  history.add(edit db, edit tx, id, "logged it, with {milliliters(details.volume)}")
  id
}

// The rules go by a bottle's saved kind, point, time and volume, so those have to be as entered.
pub spec fn is_saved_as(db: State, id: Str, details: BottleDetails) -> Bool {
  db.bottles.row(id) is some(bottle)
    and bottle.kind_id == details.kind_id
    and bottle.point_id == details.point_id
    and bottle.collected_at == singapore.moment_at(details.day, details.time_of_day)
    and bottle.contents.kept == details.volume
}

// A time in the future would make a sample look fresher than it is.
pub fn collection_time(details: BottleDetails, now: Moment) -> Moment {
  collected_at = singapore.moment_at(details.day, details.time_of_day)
  if collected_at > now {
    message = "That's in the future. In Singapore it's now {singapore.moment_text(now)}."
    fail calls.invalid(message, field: "time_of_day")
  }

  if details.day.year < 2000 { fail calls.invalid("Check the year.", field: "day") }
  collected_at
}
