// Opening a case to trainees, and closing it.
import calls
import server/backend { Tx, User }
import ../share/stage { Stage }
import ./access
import ./marking
import ./state { Case, State }

fn move_to(edit db: State, case_id: Str, case: Case, stage: Stage, now: Moment) {
  db.cases.put(case_id, Case { ..case, stage, since: now })
}

export mutation open(user: User, edit db: State, edit tx: Tx, case_id: Text) {
  draft = access.own_draft(db, user, case_id)
  if marking.well_supported(draft.file, draft.notes.supports).is_empty() {
    fail calls.invalid(
      "Nobody could earn credit yet. At least one finding needs supporting cards from two different sources."
    )
  }

  move_to(edit db, case_id, draft.case, :open, tx.now)
}

export mutation return_to_draft(user: User, edit db: State, edit tx: Tx, case_id: Text) {
  case = access.own_case(db, user, case_id)
  access.check_open(case)
  if db.attempts.count_under(case_id) > 0 {
    fail calls.invalid(
      "Someone has started a report, so this case can't be a draft again. You can copy it."
    )
  }

  move_to(edit db, case_id, case, :draft, tx.now)
}

export mutation close(user: User, edit db: State, edit tx: Tx, case_id: Text) {
  case = access.case_to_close(db, user, case_id)
  move_to(edit db, case_id, case, :closed, tx.now)
}
