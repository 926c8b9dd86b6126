// What the server saves. Rows are held in memory, and each change is synced to a log on disk before
// the reply is sent.
import time
import server/backend { Staff }
import server/members
import server/private_rows { Private }
import server/saved_state
import server/store
import ./names
import ./records {
  Ask, Bottle, Entry, Kind, Method, Names, Point, Request, Stage, UserName, general_id,
  general_name,
}
import ./roles { Role }
import ./rules

pub data BottleIndexes {
  label: store.Index<Text>,  // not unique, since older data may have twins
  kept: store.Index<Moment>,
  discarded: store.Index<Moment>,
  sample: store.Index<(Text, time.Date)>,  // the point and the day, unless it's discarded
}

pub BottleIndexes is store.Indexes<Text, Bottle> {
  fn add_keys(edit self, _id: Text, bottle: Bottle) {
    @label.add(names.key_of(bottle.label))
    if bottle.is_discarded {
      @discarded.add(bottle.collected_at)
    } else {
      @kept.add(bottle.collected_at)
      @sample.add((bottle.point_id, bottle.day()))
    }
  }
}

pub data RequestIndexes {
  asker: store.Index<Text>,
  method: store.Index<Text>,
  open: store.Index<Moment>,
  waiting: store.Index<(Text, time.Date)>,  // the point and the day
  accepted: store.Index<Text>,              // the method
  bottle: store.Index<Text>,
}

pub RequestIndexes is store.Indexes<Text, Request> {
  fn add_keys(edit self, _id: Text, request: Request) {
    Request { ask, stage } = request
    @asker.add(ask.asker_id)
    @method.add(ask.method_id)
    if stage.is_open() { @open.add(ask.at) }
    if stage is :waiting { @waiting.add((ask.point_id, ask.day)) }
    if stage is :accepted(_) { @accepted.add(ask.method_id) }
    if stage.portion() is some(portion) { @bottle.add(portion.bottle_id) }
  }
}

// Each table is keyed by an id. In the last two, the id of the row that it's about comes first.
pub type State {
  pub names: store.Table<Text, UserName> = store.Table(),
  pub points: store.Table<Text, Point> = store.Table(),
  pub kinds: store.Table<Text, Kind> = store.Table(),  // Read this with `find_kind` or `kind_ids`.
  pub methods: store.Table<Text, Method> = store.Table(),
  pub bottles: store.Table<Text, Bottle, store.InMemory, BottleIndexes> = store.Table(),
  pub requests: store.Table<Text, Request, store.InMemory, RequestIndexes> = store.Table(),
  pub history: store.Table<(Text, Text), Entry> = store.Table(),
  notes: store.Table<(Text, Text), Private<Entry>> = store.Table(),
}

pub State is store.Tables

// General has no row until it's first edited, so a new laboratory and an upgraded one both have it
// without anyone making a change.
pub fn State.find_kind(self, id: Str) -> Kind? {
  @kinds.get(id) else if id == general_id { Kind { name: general_name } } else { none }
}

pub fn State.kind_ids(self) -> List<Text> {
  claim every id: Text { result.has(id) == (@find_kind(id) is not none) }

  var ids = @kinds.all().keys()
  if not @kinds.has(general_id) { ids.push(general_id) }
  ids
}

// These are for an id that's in a saved row. Nothing is ever removed, so its row is there.
pub fn State.point(self, id: Str) -> Point { @points.get(id) else panic("a point is missing") }
pub fn State.kind(self, id: Str) -> Kind { @find_kind(id) else panic("a kind is missing") }
pub fn State.method(self, id: Str) -> Method { @methods.get(id) else panic("a test is missing") }

pub fn State.request(self, id: Str) -> Request {
  @requests.get(id) else panic("a request is missing")
}

pub fn State.bottle(self, id: Str) -> Bottle { @bottles.get(id) else panic("a bottle is missing") }

// Whatever shows a request gets its names here.
pub fn State.names_on(self, ask: Ask) -> Names {
  claim @names_of(ask) == result

  if ask.names is some(asked_under) { return asked_under }
  (method, point) = (@method(ask.method_id), @point(ask.point_id))
  Names {
    method: method.original_name else method.name,
    point: point.original_name else point.name,
  }
}

pub spec fn State.names_of(self, ask: Ask) -> Names? {
  if ask.names is not none { return ask.names }
  (method, point) = (try @methods.row(ask.method_id), try @points.row(ask.point_id))
  Names {
    method: method.original_name else method.name,
    point: point.original_name else point.name,
  }
}

// Other modules only reach the bench notes by these, so without a `Staff` they can't even count
// them.
pub fn State.notes_on(self, _: Staff, subject_id: Str) -> List<((Text, Text), Private<Entry>)> {
  @notes.all().under(subject_id).to_list()
}

pub fn State.add_note(edit self, _: Staff, key: (Text, Text), take note: Private<Entry>) {
  @notes.insert(key, note)
}

pub spec fn State.differs_only_in_notes(self, other: State) -> Bool {
  identical(self, State { ..other, notes: @notes })
}

// What the invariants show of every row, for the proofs that rest on it.
pub spec fn State.is_valid(self) -> Bool {
  every id: Text {
    if @requests.row(id) is some(request) and request.stage is :accepted(portion) {
      @methods.row(request.ask.method_id)?.volume == portion.volume
    }
  }
}

pub proof fn new_state_is_valid() { claim State {}.is_valid() }

pub spec fn State.stage_of(self, id: Str) -> Stage? { @requests.row(id)?.stage }

pub const database = saved_state.Database<State>.new()

// Users sign in with an email address that they've shown is theirs. Their session is in a cookie.
pub const store_options: saved_state.Options = saved_state.Options {
  members: members.Options {
    token_transport: :cookie,
    names: :confirmed_emails,
    top_role: Role.manager.rank(),  // This lets one manager remove another who has left.
  },
}

pub State is saved_state.Stored {
  keeps_members = true
  keeps_jobs = true
  staff_role = Role.chemist.rank()

  // This runs after every change, whichever mutation made it. If a rule is broken, nothing is
  // saved.
  fn rules(before: State, after: State, edit tx: saved_state.Tx) {
    State { names: user_names, points, kinds, methods, bottles, requests, history, notes } = after
    (user_id, now, role) = (copy tx.user_id, tx.now, tx.role)
    is_lab = roles.is_in_lab(role)

    only_own_name = user_names.all_changes(before.names, (id, _, _) => id == user_id)
    kept_names =
      tx.keeps_rule("only the laboratory can set someone else's name", only_own_name or is_lab)
    proved require kept_names

    lab_keeps_lists = points.all_changes(
      before.points,
      (_, _, point) => is_lab and point is not none,
    )
      and kinds.all_changes(before.kinds, (_, _, kind) => is_lab and kind is not none)
      and methods.all_changes(before.methods, (_, _, method) => is_lab and method is not none)
    kept_lab_keeps_lists = tx.keeps_rule(
      "only the laboratory changes its lists, and nothing is removed",
      lab_keeps_lists,
    )
    proved require kept_lab_keeps_lists

    manager_lifts_limits = methods.all_changes(
      before.methods,
      (id, was, method) => rules.may_set_limits(after, id, was, method, role),
    )
    kept_manager_lifts_limits = tx.keeps_rule(
      "only the manager adds a kind or lengthens a limit once a test has been asked for",
      manager_lifts_limits,
    )
    proved require kept_manager_lifts_limits

    lab_keeps_bottles = bottles.all_changes(
      before.bottles,
      (_, was, bottle) => rules.may_change_bottle(was, bottle, is_lab),
    )
    kept_lab_keeps_bottles =
      tx.keeps_rule("only the laboratory changes a bottle, and none is removed", lab_keeps_bottles)
    proved require kept_lab_keeps_bottles

    origins_stay =
      bottles.all_changes(before.bottles, (_, was, bottle) => rules.keeps_origin(was, bottle))
    kept_origins_stay =
      tx.keeps_rule("a bottle that's promised or used keeps its point and day", origins_stay)
    proved require kept_origins_stay

    none_fresher =
      bottles.all_changes(before.bottles, (_, was, bottle) => rules.gets_no_fresher(was, bottle))
    kept_none_fresher =
      tx.keeps_rule("a bottle that has ever been promised is never made fresher", none_fresher)
    proved require kept_none_fresher

    kinds_stay =
      bottles.all_changes(before.bottles, (_, was, bottle) => rules.keeps_kind(was, bottle))
    kept_kinds_stay =
      tx.keeps_rule("a bottle that has ever been promised keeps its kind", kinds_stay)
    proved require kept_kinds_stay

    kinds_in_use = bottles.all_new_values(
      before.bottles,
      bottle => copy bottle.kind_id,
      id => rules.is_in_use(after, id),
    )
      and methods.all_changes(
        before.methods,
        (_, was, method) => rules.adds_kinds_in_use(after, was, method),
      )
    kept_kinds_in_use = tx.keeps_rule("only a kind that's in use is given out", kinds_in_use)
    proved require kept_kinds_in_use

    promised_kinds_stay = methods.all_changes(before.methods, (id, was, _) => {
      was is none
        or requests
          .all_with_key(it => it.accepted, id)
          .keys()
          .all(request_id => rules.is_promised_right_kind(after, request_id))
    })

    kept_promised_kinds_stay = tx.keeps_rule(
      "a test keeps a kind while such a bottle is promised for it",
      promised_kinds_stay,
    )
    proved require kept_promised_kinds_stay

    // The age limits rest on this, since a later time makes a sample look fresher than it is.
    none_from_future =
      bottles.all_new_values(before.bottles, bottle => bottle.collected_at, at => at <= now)
    kept_none_from_future = tx.keeps_rule("no bottle is collected in the future", none_from_future)
    proved require kept_none_from_future

    right_people = requests.all_changes(
      before.requests,
      (_, was, request) => rules.may_change_request(was, request, user_id, is_lab),
    )
    kept_right_people =
      tx.keeps_rule("an operator only asks and cancels, and what was asked stays", right_people)
    proved require kept_right_people

    // This is proved and never run, since it's about the requests that a change leaves alone too.
    if not tx.skips_proof {
      proved require every id: Text {
        if before.requests.row(id) is some(was) and before.names_of(was.ask) is some(asked_under) {
          requests.row(id) is some(request) and after.names_of(request.ask) == asked_under
        }
      }
    }

    in_order =
      requests.all_changes(before.requests, (_, was, request) => rules.moves_in_order(was, request))
    kept_in_order =
      tx.keeps_rule("a request moves in order, and keeps the water that it has used", in_order)
    proved require kept_in_order

    right_water = requests.all_changes(
      before.requests,
      (_, was, request) => rules.promises_right_water(after, was, request, now),
    )
    kept_right_water = tx.keeps_rule(
      "a request is promised fresh water of the right kind, from its point and day",
      right_water,
    )
    proved require kept_right_water

    in_time = requests.all_changes(
      before.requests,
      (_, was, request) => rules.starts_in_time(after, was, request, now),
    )
    kept_in_time =
      tx.keeps_rule("no test is started from the wrong kind of bottle, or past its limit", in_time)
    proved require kept_in_time

    right_kind = requests.all_changes(
      before.requests,
      (_, was, request) => rules.starts_with_right_kind(after, was, request),
    )
    kept_right_kind = tx.keeps_rule("a test starts under the name of its bottle's kind", right_kind)
    proved require kept_right_kind

    // A run's limit is its deadline less its bottle's time, so this could be broken from either
    // side.
    limits_stay = requests.all_changes(
      before.requests,
      (id, _, _) => rules.keeps_its_limit(before, after, id),
    )
      and bottles.all_changes(before.bottles, (bottle_id, was, bottle) => {
        rules.retimed_requests(after, bottle_id, was, bottle)
          .all(id => rules.keeps_its_limit(before, after, id))
      })

    kept_limits_stay = tx.keeps_rule("a test keeps the limit that it began with", limits_stay)
    proved require kept_limits_stay

    // Starting doesn't look at the volume again, so this rests on the invariants.
    right_volume = requests.all_changes(
      before.requests,
      (_, was, request) => rules.starts_with_right_volume(after, was, request),
    )
    tx.guard_rule("a test starts with the volume that it needs", right_volume)
    if not tx.skips_proof {
      proved require if before.is_valid() { right_volume }
    }

    history_grows = history.all_old_rows(before.history, _ => false)
    kept_history_grows = tx.keeps_rule("history is only added to", history_grows)
    proved require kept_history_grows

    // The check for a screen that's out of date counts a request's lines, so it rests on this.
    requests_recorded = requests.all_changes(
      before.requests,
      (id, _, _) => history.count_under(id) > before.history.count_under(id),
    )
    kept_requests_recorded =
      tx.keeps_rule("each change to a request adds to its history", requests_recorded)
    proved require kept_requests_recorded

    bottles_recorded = bottles.all_changes(
      before.bottles,
      (id, _, _) => history.count_under(id) > before.history.count_under(id),
    )
    kept_bottles_recorded =
      tx.keeps_rule("each change to a bottle adds to its history", bottles_recorded)
    proved require kept_bottles_recorded

    lists_recorded = points.all_changes(
      before.points,
      (id, _, _) => history.count_under(id) > before.history.count_under(id),
    )
      and kinds.all_changes(
        before.kinds,
        (id, _, _) => history.count_under(id) > before.history.count_under(id),
      )
      and methods.all_changes(
        before.methods,
        (id, _, _) => history.count_under(id) > before.history.count_under(id),
      )
    kept_lists_recorded =
      tx.keeps_rule("each change to a test, a point or a kind adds to its history", lists_recorded)
    proved require kept_lists_recorded

    retimings_recorded = bottles.all_changes(before.bottles, (bottle_id, was, bottle) => {
      rules.retimed_requests(after, bottle_id, was, bottle)
        .all(id => history.count_under(id) > before.history.count_under(id))
    })

    kept_retimings_recorded = tx.keeps_rule(
      "a bottle's new time adds to the history of each of its requests",
      retimings_recorded,
    )
    proved require kept_retimings_recorded

    truly_signed = history.all_changes(
      before.history,
      (_, _, entry) => entry?.author_id == user_id and entry?.at == now,
    )
    kept_truly_signed =
      tx.keeps_rule("a line of history says who made the change, and when", truly_signed)
    proved require kept_truly_signed

    notes_grow = notes.all_changes(before.notes, (_, was, _) => is_lab and was is none)
    kept_notes_grow =
      tx.keeps_rule("only the laboratory writes bench notes, and only adds to them", notes_grow)
    proved require kept_notes_grow

    no_new_twins = bottles.all_changes(
      before.bottles,
      (id, was, bottle) => rules.takes_free_label(after, id, was, bottle),
    )
      and points.all_changes(
        before.points,
        (id, was, point) => rules.takes_free_point_name(after, id, was, point),
      )
      and methods.all_changes(
        before.methods,
        (id, was, method) => rules.takes_free_test_name(after, id, was, method),
      )
      and kinds.all_changes(
        before.kinds,
        (id, _, _) => rules.takes_free_kind_name(before, after, id),
      )
    kept_no_new_twins =
      tx.keeps_rule("nothing is given a label or a name that another of its sort has", no_new_twins)
    proved require kept_no_new_twins
  }

  // These are true of all the rows, so a new release also tests them on what's already saved.
  fn invariants(before: State, after: State, edit checks: saved_state.Checks) {
    State { methods, bottles, requests, .. } = after

    // A bottle's type says that what it has promised fits in what's left. The next two tie its
    // figures to the requests.
    promises_add_up = requests.totals_match(
      before.requests,
      key: request => request.stage.promise()?.bottle_id else "",
      amount: request => request.stage.promise()?.volume else 0,
      totals: bottles,
      totals_before: before.bottles,
      total: bottle => bottle.contents.promised,
    )
    kept_promises_add_up =
      checks.keeps_rule("a bottle has promised what its accepted requests need", promises_add_up)
    proved require kept_promises_add_up

    uses_add_up = requests.totals_match(
      before.requests,
      key: request => request.stage.run()?.portion.bottle_id else "",
      amount: request => request.stage.run()?.portion.volume else 0,
      totals: bottles,
      totals_before: before.bottles,
      total: bottle => bottle.contents.used,
    )
    kept_uses_add_up =
      checks.keeps_rule("a bottle has used what its started tests took", uses_add_up)
    proved require kept_uses_add_up

    // So nothing is promised from one either.
    discarded_are_empty = bottles.all_new_values(
      before.bottles,
      bottle => not bottle.is_discarded or bottle.contents.left() == 0,
      holds => holds,
    )
    kept_discarded_are_empty = checks.keeps_rule("a discarded bottle is empty", discarded_are_empty)
    proved require kept_discarded_are_empty

    // An accepted request has just its test's volume. That could be broken from either side.
    promises_fit = requests.all_new_values(
      before.requests,
      request => (copy request.ask.method_id, request.stage.promise()?.volume),
      ((method_id, volume)) => volume is none or methods.get(method_id)?.volume == volume,
    )
    kept_promises_fit = checks.keeps_rule("an accepted request has its test's volume", promises_fit)
    proved require kept_promises_fit

    volumes_stay = methods.all_changes(before.methods, (id, was, method) => {
      was is none or was?.volume == method?.volume or requests.count_by(it => it.accepted, id) == 0
    })

    kept_volumes_stay =
      checks.keeps_rule("a test's volume stays while water is promised for it", volumes_stay)
    proved require kept_volumes_stay
    proved require if before.is_valid() and checks.have_passed() { after.is_valid() }
  }
}
