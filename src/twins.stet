// Refuses a label or a name that another row of its sort has. rules.stet has its own test of this.
import calls
import ./names
import ./state { Sort, State }

table refusal(sort: Sort) -> Str {
  :bottle => "Another bottle has that label."
  :point  => "There's already a sampling point with that name."
  :method => "There's already a test with that name."
  :kind   => "There's already a kind of bottle with that name."
}

// A row may keep what it's called, even if it has a twin.
pub fn check_is_free(db: State, sort: Sort, id: Str, name: Str) {
  claim succeeds == (db.name_in(sort, id) == name or db.is_free(sort, id, name))

  if present_name(db, sort, id) == name { return }
  if holders(db, sort, names.key_of(name)).any(other_id => other_id != id) {
    fail calls.invalid(refusal(sort), field: if sort is :bottle { "label" } else { "name" })
  }
}

fn present_name(db: State, sort: Sort, id: Str) -> Text? {
  match sort {
    :bottle => db.bottles.get(id)?.label
    :point => db.points.get(id)?.name
    :method => db.methods.get(id)?.name
    :kind => db.find_kind(id)?.name
  }
}

// Gives the ids of the rows whose label or name has that key. Loops over the tables would be a
// little faster, but with them here the proof of bottle_care.correct fails.
fn holders(db: State, sort: Sort, key: Str) -> List<Text> {
  claim every id: Text {
    result.has(id) == (db.name_in(sort, id) is some(name) and names.key_of(name) == key)
  }

  ids = match sort {
    :bottle => return db.bottles.all_with_key(it => it.label, key).keys()
    :point => db.points.all().keys()
    :method => db.methods.all().keys()
    :kind => db.kind_ids()
  }

  ids.filter(id => present_name(db, sort, id) is some(name) and names.key_of(name) == key)
}
