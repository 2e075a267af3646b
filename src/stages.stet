// Opening a case to trainees, and closing it.
import calls
import server/backend { Tx, User }
import ../share/stage { Stage }
import ./access
import ./marking
import ./state { Case, State }

fn move_to(edit db: State, case_id: Str, case: Case, stage: Stage, now: Moment) {
  db.cases.put(case_id, Case { ..case, stage, since: now })
}

export mutation open(user: User, edit db: State, edit tx: Tx, case_id: Text) {
  draft = access.own_draft(db, user, case_id)
  if marking.well_supported(draft.file, draft.notes.supports).is_empty() {
    fail calls.invalid(
      "Nobody could earn credit yet. At least one finding needs supporting cards from two different sources."
    )
  }

  move_to(edit db, case_id, draft.case, :open, tx.now)
}

export mutation return_to_draft(user: User, edit db: State, edit tx: Tx, case_id: Text) {
  case = access.own_case(db, user, case_id)
  access.check_open(case)
  if db.attempts.count_under(case_id) > 0 {
    fail calls.invalid(
      "Someone has started a report, so this case can't be a draft again. You can copy it."
    )
  }

  move_to(edit db, case_id, case, :draft, tx.now)
}

// `still_working` is how many reports the user was told that they'd cut short.
export mutation close(user: User, edit db: State, edit tx: Tx, case_id: Text, still_working: Int) {
  case = access.case_to_close(db, user, case_id)
  if access.roster(db, user, case_id).count(((_, attempt)) => not attempt.is_handed_in)
      > still_working {
    fail calls.invalid(
      "Someone has just started a report or taken one back, so the case is still open."
    )
  }

  move_to(edit db, case_id, case, :closed, tx.now)
}
