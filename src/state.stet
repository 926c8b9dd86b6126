// What the server saves. Rows are held in memory, and each change is synced to a log on disk before
// the reply is sent.
import time
import server/backend { Staff }
import server/members
import server/private_rows { Private }
import server/saved_state
import server/store
import ./names
import ./records {
  Ask, Bottle, Entry, Kind, Method, Names, Point, Request, Stage, UserName, general_id,
  general_name,
}
import ./roles { Role }
import ./rules

pub data BottleIndexes {
  label: store.Index<Text>,  // not unique, since older data may have twins
  kept: store.Index<Moment>,
  discarded: store.Index<Moment>,
  sample: store.Index<(Text, time.Date)>,  // the point and the day, unless it's discarded
}

pub BottleIndexes is store.Indexes<Text, Bottle> {
  fn add_keys(edit self, _id: Text, bottle: Bottle) {
    @label.add(names.key_of(bottle.label))
    if bottle.is_discarded {
      @discarded.add(bottle.collected_at)
    } else {
      @kept.add(bottle.collected_at)
      @sample.add((bottle.point_id, bottle.day()))
    }
  }
}

pub data RequestIndexes {
  asker: store.Index<Text>,
  method: store.Index<Text>,
  open: store.Index<Moment>,
  waiting: store.Index<(Text, time.Date)>,  // the point and the day
  accepted: store.Index<Text>,              // the method
  bottle: store.Index<Text>,
}

pub RequestIndexes is store.Indexes<Text, Request> {
  fn add_keys(edit self, _id: Text, request: Request) {
    Request { ask, stage } = request
    @asker.add(ask.asker_id)
    @method.add(ask.method_id)
    if stage.is_open() { @open.add(ask.at) }
    if stage is :waiting { @waiting.add((ask.point_id, ask.day)) }
    if stage is :accepted(_) { @accepted.add(ask.method_id) }
    if stage.portion() is some(portion) { @bottle.add(portion.bottle_id) }
  }
}

// Each table is keyed by an id. In the last two, the id of the row that it's about comes first.
pub type State {
  pub names: store.Table<Text, UserName> = store.Table(),
  pub points: store.Table<Text, Point> = store.Table(),
  pub kinds: store.Table<Text, Kind> = store.Table(),  // Read this with `find_kind` or `kind_ids`.
  pub methods: store.Table<Text, Method> = store.Table(),
  pub bottles: store.Table<Text, Bottle, store.InMemory, BottleIndexes> = store.Table(),
  pub requests: store.Table<Text, Request, store.InMemory, RequestIndexes> = store.Table(),
  pub history: store.Table<(Text, Text), Entry> = store.Table(),
  notes: store.Table<(Text, Text), Private<Entry>> = store.Table(),
}

pub State is store.Tables

// General has no row until it's first edited, so a new laboratory and an upgraded one both have it
// without anyone making a change.
pub fn State.find_kind(self, id: Str) -> Kind? {
  @kinds.get(id) else if id == general_id { Kind { name: general_name } } else { none }
}

pub fn State.kind_ids(self) -> List<Text> {
  claim every id: Text { result.has(id) == (@find_kind(id) is not none) }

  var ids = @kinds.all().keys()
  if not @kinds.has(general_id) { ids.push(general_id) }
  ids
}

// These are for an id that's in a saved row. Nothing is ever removed, so its row is there.
pub fn State.point(self, id: Str) -> Point { @points.get(id) else panic("a point is missing") }
pub fn State.kind(self, id: Str) -> Kind { @find_kind(id) else panic("a kind is missing") }
pub fn State.method(self, id: Str) -> Method { @methods.get(id) else panic("a test is missing") }

pub fn State.request(self, id: Str) -> Request {
  @requests.get(id) else panic("a request is missing")
}

pub fn State.bottle(self, id: Str) -> Bottle { @bottles.get(id) else panic("a bottle is missing") }

// Whatever shows a request gets its names here.
pub fn State.names_on(self, ask: Ask) -> Names {
  claim @names_of(ask) == result

  if ask.names is some(asked_under) { return asked_under }
  (method, point) = (@method(ask.method_id), @point(ask.point_id))
  Names {
    method: method.original_name else method.name,
    point: point.original_name else point.name,
  }
}

pub spec fn State.names_of(self, ask: Ask) -> Names? {
  if ask.names is not none { return ask.names }
  (method, point) = (try @methods.row(ask.method_id), try @points.row(ask.point_id))
  Names {
    method: method.original_name else method.name,
    point: point.original_name else point.name,
  }
}

// The rows that have a label or a name, which no two of one sort may share.
pub type Sort = bottle | point | method | kind

pub spec fn State.name_in(self, sort: Sort, id: Str) -> Text? {
  match sort {
    :bottle => @bottles.row(id)?.label
    :point => @points.row(id)?.name
    :method => @methods.row(id)?.name
    :kind => @find_kind(id)?.name
  }
}

// No row of that sort, apart from `id`, reads the same as `name`. The mutations' check in
// twins.stet and the rule in rules.stet are each proved to agree with this.
pub spec fn State.is_free(self, sort: Sort, id: Str, name: Str) -> Bool {
  every other_id: Text {
    if other_id != id and @name_in(sort, other_id) is some(other) {
      names.key_of(other) != names.key_of(name)
    }
  }
}

// Other modules only reach the bench notes by these, so without a `Staff` they can't even count
// them.
pub fn State.notes_on(self, _: Staff, subject_id: Str) -> List<((Text, Text), Private<Entry>)> {
  @notes.all().under(subject_id).to_list()
}

pub fn State.add_note(edit self, _: Staff, key: (Text, Text), take note: Private<Entry>) {
  @notes.insert(key, note)
}

pub spec fn State.differs_only_in_notes(self, other: State) -> Bool {
  identical(self, State { ..other, notes: @notes })
}

// What the invariants show of every row, for the proofs that rest on it.
pub spec fn State.is_valid(self) -> Bool {
  every id: Text {
    if @requests.row(id) is some(request) and request.stage is :accepted(portion) {
      @methods.row(request.ask.method_id)?.volume == portion.volume
    }
  }
}

pub proof fn new_state_is_valid() { claim State {}.is_valid() }

pub spec fn State.stage_of(self, id: Str) -> Stage? { @requests.row(id)?.stage }

pub const database = saved_state.Database<State>.new()

// Users sign in with an email address that they've shown is theirs. Their session is in a cookie.
pub const store_options: saved_state.Options = saved_state.Options {
  members: members.Options {
    token_transport: :cookie,
    names: :confirmed_emails,
    top_role: Role.manager.rank(),  // This lets one manager remove another who has left.
  },
}

pub State is saved_state.Stored {
  keeps_members = true
  keeps_jobs = true
  staff_role = Role.chemist.rank()

  // This runs after every change, whichever mutation made it. If a rule is broken, nothing is
  // saved.
  fn rules(before: State, after: State, edit tx: saved_state.Tx) {
    // A new table won't compile until it's listed here. Those with `_` have a part in src/rules/.
    State {
      names: user_names,
      points: _,
      kinds: _,
      methods: _,
      bottles: _,
      requests: _,
      history,
      notes,
    } = after

    (user_id, now, is_lab) = (copy tx.user_id, tx.now, roles.is_in_lab(tx.role))

    rules.check_list_changes(before, after, edit tx)
    rules.check_bottle_changes(before, after, edit tx)
    rules.check_request_changes(before, after, edit tx)

    only_own_name = user_names.all_changes(before.names, (id, _, _) => id == user_id)
    kept_names =
      tx.keeps_rule("only the laboratory can set someone else's name", only_own_name or is_lab)
    proved require kept_names

    history_grows = history.all_old_rows(before.history, _ => false)
    kept_history_grows = tx.keeps_rule("history is only added to", history_grows)
    proved require kept_history_grows

    truly_signed = history.all_changes(
      before.history,
      (_, _, entry) => entry?.author_id == user_id and entry?.at == now,
    )
    kept_truly_signed =
      tx.keeps_rule("a line of history says who made the change, and when", truly_signed)
    proved require kept_truly_signed

    notes_grow = notes.all_changes(before.notes, (_, was, _) => is_lab and was is none)
    kept_notes_grow =
      tx.keeps_rule("only the laboratory writes bench notes, and only adds to them", notes_grow)
    proved require kept_notes_grow
  }

  // These are true of all the rows, so a new release also tests them on what's already saved.
  fn invariants(before: State, after: State, edit checks: saved_state.Checks) {
    rules.check_bottle_invariants(before, after, edit checks)
    rules.check_request_invariants(before, after, edit checks)
    rules.check_list_invariants(before, after, edit checks)
    proved require if before.is_valid() and checks.have_passed() { after.is_valid() }
  }
}
