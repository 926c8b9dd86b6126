// Running a test: starting it, giving its result, or canceling it.
import calls { Seen }
import server/backend { Staff, Tx, User }
import ./access
import ./history
import ./records { Finding, Portion, Reading, Remark }
import ./request_rows
import ./roles
import ./state { State }
import ./tickets { Ticket }
import ./workflow

export mutation start(staff: Staff, edit db: State, edit tx: Tx, seen: Seen<Ticket>) {
  claim succeeds
    == (tickets.is_current(old db, seen.value)
      and workflow.is_ready_to_start(old db, seen.value.id, (old tx).now))
  claim if succeeds {
    db.stage_of(seen.value.id) is some(:started(run)) and takes_only(old db, db, run.portion)
  }

  id = seen.value.id
  promised = access.any_request(db, staff, id).stage.promise()
  tickets.check_seen(db, seen)
  workflow.start(edit db, id, tx.now)
  history.add_step(edit db, edit tx, id, "started", promised, :used)
}

// The bottle has just that much less left, and no other bottle changes.
spec fn takes_only(before: State, after: State, portion: Portion) -> Bool {
  before.bottles.row(portion.bottle_id) is some(was)
    and after.bottles.row(portion.bottle_id) is some(bottle)
    and bottle.contents.left() == was.contents.left() - portion.volume
    and after.bottles.differs_only_at(before.bottles, portion.bottle_id)
}

// This also corrects a result. The history then keeps the earlier one.
export mutation report(
  staff: Staff,
  edit db: State,
  edit tx: Tx,
  seen: Seen<Ticket>,
  reading: Reading,
  comment: Remark,
) {
  claim succeeds
    == (tickets.is_current(old db, seen.value)
      and (old db).stage_of(seen.value.id) is some(:started(_) | :reported(_, _)))
  claim if succeeds {
    db.stage_of(seen.value.id) is some(:reported(_, saved))
      and saved.value == reading
      and saved.comment == comment
      and saved.unit == seen.value.unit
      and identical(db.bottles, (old db).bottles)
  }

  id = seen.value.id
  request = access.any_request(db, staff, id)
  tickets.check_seen(db, seen)
  earlier = request.stage.finding()
  finding = Finding { value: reading, unit: request_rows.result_unit(db, request), comment }
  if earlier == finding { return }
  workflow.report(edit db, id, finding)
  history.add(edit db, edit tx, id, describe_report(earlier, finding))
}

fn describe_report(earlier: Finding?, finding: Finding) -> Text {
  was = earlier else return "reported {finding.text()}"
  if was.value == finding.value { return "changed the comment on the result" }
  "corrected the result from {was.text()} to {finding.text()}"
}

// The laboratory can cancel anyone's request, as when a run fails, but has to tell them why.
export mutation cancel(
  user: User,
  edit db: State,
  edit tx: Tx,
  seen: Seen<Ticket>,
  reason: Remark,
) {
  claim succeeds
    == (tickets.is_current(old db, seen.value)
      and (old db).requests.row(seen.value.id) is some(was)
      and was.stage is :waiting | :accepted(_) | :started(_)
      and (was.ask.asker_id == user.id
        or (roles.has_lab_rank(user.role) and not reason.is_blank())))
  claim if succeeds {
    db.stage_of(seen.value.id) is some(:canceled(_, given))
      and given == reason
      and workflow.frees_only_its_promise(old db, db, seen.value.id)
  }

  id = seen.value.id
  request = access.request(db, user, id)
  tickets.check_seen(db, seen)
  if request.ask.asker_id != user.id and reason.is_blank() {
    fail calls.invalid("Say why, for the person who asked.", field: "reason")
  }

  workflow.cancel(edit db, id, reason)
  history.add_step(edit db, edit tx, id, "canceled", request.stage.promise(), :returned)
}
