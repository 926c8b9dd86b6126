// The rules that state.stet applies to every change, with a part for each subject. This file has
// what those share. All are written apart from the mutations, so that one slip can't change both.
//
// A rule's test is given a row as it was and as it is, where none means that it didn't or doesn't
// exist. `keeps_rule` checks the rule as the server runs, and the `proved require` after it has
// each mutation prove it. A rule that's about two subjects has a half in each part, under one name.
part rules/bottles, rules/lists, rules/requests

import server/saved_state { Checks, Tx }
import ./contents { Contents }
import ./names
import ./records { Bottle, Method, Request, Run, Stage }
import ./roles { Role }
import ./state { Sort, State }

// The change adds to this row's history.
fn is_recorded(before: State, after: State, id: Text) -> Bool {
  after.history.count_under(id) > before.history.count_under(id)
}

fn is_in_use(db: State, kind_id: Str) -> Bool { db.find_kind(kind_id)?.is_retired == false }

// A run's limit is its deadline less its bottle's time, so a change to either could break this.
fn keeps_its_limit(before: State, after: State, id: Str) -> Bool {
  was = before.requests.get(id)?.stage.run() else return true
  run = after.requests.get(id)?.stage.run() else return false
  limit_in_micros(after, run) == limit_in_micros(before, was)
}

pub fn limit_in_micros(db: State, run: Run) -> Int? {
  run.start_by.micros() - (try db.bottles.get(run.portion.bottle_id)).collected_at.micros()
}

// A row may keep what it's called, since older data may have twins.
fn takes_free_name(db: State, sort: Sort, id: Str, before: Str?, after: Str?) -> Bool {
  // This says what the walks find, which the proof of the rule needs.
  claim result == (before == after or if after is some(name) { db.is_free(sort, id, name) })

  name = after else return true
  if before == after { return true }

  // The loops are written out, since the prover doesn't follow a closure over a table's walk here.
  key = names.key_of(name)
  match sort {
    :bottle => db.bottles.all_with_key(it => it.label, key).keys().all(other => other == id)
    :point => {
      for row in db.points.all() {
        if row.key() != id and names.key_of(row.value().name) == key { return false }
      }

      true
    }
    :method => {
      for row in db.methods.all() {
        if row.key() != id and names.key_of(row.value().name) == key { return false }
      }

      true
    }
    :kind => db.kind_ids().all(other => other == id or names.key_of(db.kind(other).name) != key)
  }
}
