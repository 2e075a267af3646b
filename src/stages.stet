// Opening a case to trainees, and closing it.
import calls { Edit }
import server/backend { Tx, User }
import server/jobs
import server/saved_state
import ./access
import ./authoring
import ./classes
import ./marking
import ./state { Case, database, State }

export mutation open(user: User, edit db: State, edit tx: Tx, case_id: Text, deadline: Moment?) {
  var draft = access.draft_to_open(db, user, case_id, tx)
  authoring.renumber_old_findings(edit draft, edit tx)
  if marking.well_supported(draft.file, draft.notes.supports).is_empty() {
    fail calls.invalid(
      "Nobody could earn credit yet. At least one finding needs supporting cards from two different sources."
    )
  }

  check_deadline(deadline, tx.now)
  authoring.save(edit db, case_id, draft)
  db.cases.put(case_id, Case { ..draft.case, stage: :open, since: tx.now, deadline })
}

export mutation move_deadline(
  user: User,
  edit db: State,
  edit tx: Tx,
  case_id: Text,
  change: Edit<Moment?>,
) -> Moment? {
  case = access.own_case(db, user, case_id)
  access.check_open(case, tx.now)
  deadline = change.over(case.deadline)
  check_deadline(deadline, tx.now)
  db.cases.put(case_id, Case { ..case, deadline })
  deadline
}

fn check_deadline(deadline: Moment?, now: Moment) {
  if deadline is some(at) and at <= now {
    fail calls.invalid("That time has already passed.", field: "deadline")
  }
}

export mutation return_to_draft(user: User, edit db: State, edit tx: Tx, case_id: Text) {
  case = access.own_case(db, user, case_id)
  access.check_open(case, tx.now)
  if db.attempts.count_under(case_id) > 0 {
    fail calls.invalid(
      "Someone has started a report, so this case can't be a draft again. You can copy it."
    )
  }

  db.cases.put(case_id, Case { ..case, stage: :draft, since: tx.now, deadline: none })
}

// `counted` has the ids of those whom the user was told were still working.
export mutation close(user: User, edit db: State, edit tx: Tx, case_id: Text, counted: List<Text>) {
  spec counts_everyone = every id: Text {
    if (old db).attempts.row((case_id, id))?.is_handed_in == false { counted.has(id) }
  }

  claim if succeeds { counts_everyone and db.cases.row(case_id)?.stage == :closed }
  claim if counts_everyone
      and (old db).cases.row(case_id) is some(was)
      and was.lead_id == user.id
      and was.stage is :open
      and not was.is_overdue(tx.now) {
    succeeds
  }

  case = access.case_to_close(db, user, case_id, tx.now)
  if classes.roster(user, db, case_id).any(it => it.status is :working and not counted.has(it.id)) {
    fail calls.invalid(
      "Someone has just started a report or taken one back, so the case is still open."
    )
  }

  db.cases.put(case_id, Case { ..case, stage: :closed, since: tx.now })
}

// Runs until the server stops. It may be late, as after a restart, so reports are refused by the
// clock and don't wait for it.
pub fn close_at_deadlines() {
  jobs.when_due(database, db => db.cases.times(it => it.deadline), close_overdue)
}

fn close_overdue(edit db: State, edit tx: saved_state.Tx, case_id: Str) {
  if db.cases.get(case_id) is some(case) and case.stage is :open and case.is_overdue(tx.now) {
    db.cases.put(case_id, Case { ..case, stage: :closed, since: case.deadline else tx.now })
  }
}
