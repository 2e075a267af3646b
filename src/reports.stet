// A trainee's own report, while its case is open. Nothing here reads the lead's notes, so no answer
// or refusal can hint at them.
import calls
import server/backend { Tx, User }
import server/private_rows { Private }
import ../share/case_file { FindingId }
import ../share/report { Link, Report }
import ./access
import ./account
import ./report_edits
import ./state { Attempt, State }

pub data OwnReport { report: Report, is_handed_in: Bool }

// Returns none if the user hasn't started.
export query mine(user: User, db: State, case_id: Text) -> OwnReport? {
  claim if succeeds and result is some(own) { db.report_at((case_id, user.id)) == own.report }

  report = try access.report_by(db, user, case_id, user.id)
  OwnReport { report, is_handed_in: access.own_attempt(db, user, case_id).is_handed_in }
}

export mutation start(user: User, edit db: State, edit tx: Tx, case_id: Text) {
  _ = access.case_to_report_on(db, user, case_id, tx.now)
  if access.takes_part(db, user, case_id) { return }
  db.attempts.insert((case_id, user.id), Attempt {})
  save(edit db, user, case_id, Report {})
}

export mutation set_chosen(
  user: User,
  edit db: State,
  edit tx: Tx,
  case_id: Text,
  finding: FindingId,
  is_chosen: Bool,
) {
  var report = access.report_to_edit(db, user, case_id, tx.now)
  report_edits.set_chosen(edit report, access.file(db, user, case_id), finding, is_chosen)
  save(edit db, user, case_id, report)
}

export mutation set_cited(
  user: User,
  edit db: State,
  edit tx: Tx,
  case_id: Text,
  link: Link,
  is_cited: Bool,
) {
  var report = access.report_to_edit(db, user, case_id, tx.now)
  limit = access.case(db, user, case_id).briefing.citation_limit
  report_edits.set_cited(edit report, access.file(db, user, case_id), limit, link, is_cited)
  save(edit db, user, case_id, report)
}

export mutation set_handed_in(
  user: User,
  edit db: State,
  edit tx: Tx,
  case_id: Text,
  is_handed_in: Bool,
) {
  _ = access.case_to_report_on(db, user, case_id, tx.now)
  _ = access.own_attempt(db, user, case_id)
  db.attempts.put((case_id, user.id), Attempt { is_handed_in })
}

fn save(edit db: State, user: User, case_id: Str, report: Report) {
  db.reports.put((case_id, user.id), Private(user.id, report))
}

pub data Participant { key id: Text, name: Text, is_handed_in: Bool }

// Who has started. It's empty for anyone who couldn't close the case.
export query roster(user: User, db: State, case_id: Text) -> List<Participant> {
  access.roster(db, user, case_id).map(((id, attempt)) => Participant {
    id,
    name: account.name_of(db, id),
    is_handed_in: attempt.is_handed_in,
  })
}
