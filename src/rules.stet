// The rules that state.stet applies to every change, with a part for each subject. This file has
// what those share. All are written apart from the mutations, so that one slip can't change both.
//
// A rule's test is given a row as it was and as it is, where none means that it didn't or doesn't
// exist. `keeps_rule` checks the rule as the server runs, and the `proved require` after it has
// each mutation prove it. A rule that's about two subjects has a half in each part, under one name.
part rules/bottles, rules/lists, rules/requests

import server/saved_state { Checks, Tx }
import ./contents { Contents }
import ./names
import ./records { Bottle, Method, Point, Request, Run, Stage }
import ./roles { Role }
import ./state { State }

// The change adds to this row's history.
fn is_recorded(before: State, after: State, id: Text) -> Bool {
  after.history.count_under(id) > before.history.count_under(id)
}

fn is_in_use(db: State, kind_id: Str) -> Bool { db.find_kind(kind_id)?.is_retired == false }

// A run's limit is its deadline less its bottle's time, so a change to either could break this.
pub fn keeps_its_limit(before: State, after: State, id: Str) -> Bool {
  was = before.requests.get(id)?.stage.run() else return true
  run = after.requests.get(id)?.stage.run() else return false
  limit_in_micros(after, run) == limit_in_micros(before, was)
}

pub fn limit_in_micros(db: State, run: Run) -> Int? {
  run.start_by.micros() - (try db.bottles.get(run.portion.bottle_id)).collected_at.micros()
}

// These four let a row keep what it's called, since older data may have twins. Their claims say
// what each walk finds, which the proof of the rule needs.
fn takes_free_label(db: State, id: Str, before: Bottle?, after: Bottle?) -> Bool {
  claim result
    == (after is none or before?.label == after?.label or every other_id: Text {
      if other_id != id and db.bottles.row(other_id) is some(other) and after is some(bottle) {
        names.key_of(other.label) != names.key_of(bottle.label)
      }
    })

  changed = after else return true
  before?.label == changed.label
    or db.bottles
      .all_with_key(it => it.label, names.key_of(changed.label))
      .keys()
      .all(other_id => other_id == id)
}

fn takes_free_point_name(db: State, id: Str, before: Point?, after: Point?) -> Bool {
  claim result
    == (after is none or before?.name == after?.name or every other_id: Text {
      if other_id != id and db.points.row(other_id) is some(other) and after is some(point) {
        names.key_of(other.name) != names.key_of(point.name)
      }
    })

  changed = after else return true
  before?.name == changed.name or db.points.all().to_list().all(((other_id, other)) => {
    other_id == id or names.key_of(other.name) != names.key_of(changed.name)
  })
}

fn takes_free_test_name(db: State, id: Str, before: Method?, after: Method?) -> Bool {
  claim result
    == (after is none or before?.name == after?.name or every other_id: Text {
      if other_id != id and db.methods.row(other_id) is some(other) and after is some(method) {
        names.key_of(other.name) != names.key_of(method.name)
      }
    })

  changed = after else return true
  before?.name == changed.name or db.methods.all().to_list().all(((other_id, other)) => {
    other_id == id or names.key_of(other.name) != names.key_of(changed.name)
  })
}

// General has a name before it has a row, so this is given the whole state as it was.
fn takes_free_kind_name(before: State, after: State, id: Str) -> Bool {
  claim result
    == (before.find_kind(id)?.name == after.find_kind(id)?.name or every other_id: Text {
      if other_id != id
          and after.find_kind(other_id) is some(other)
          and after.find_kind(id) is some(kind) {
        names.key_of(other.name) != names.key_of(kind.name)
      }
    })

  changed = after.find_kind(id) else return true
  before.find_kind(id)?.name == changed.name or after.kind_ids().all(other_id => {
    other_id == id or names.key_of(after.kind(other_id).name) != names.key_of(changed.name)
  })
}
