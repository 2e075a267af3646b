// Listing cases, reading one, and starting one.
import server/backend { Staff, Tx, User }
import server/private_rows { Private }
import ../share/briefing { Briefing }
import ../share/case_file { CaseFile }
import ./access
import ./account
import ./state { Case, Notes, State }

pub data ListedCase { key id: Text, briefing: Briefing, lead: Text }

export query list(user: User, db: State) -> List<ListedCase> {
  access.listed_cases(db, user).map(((id, case)) => ListedCase {
    id,
    briefing: case.briefing,
    lead: account.name_of(db, case.lead_id),
  })
}

pub data ShownCase { id: Text, briefing: Briefing, lead: Text, file: CaseFile }

export query get(user: User, db: State, case_id: Text) -> ShownCase {
  case = access.case(db, user, case_id)
  ShownCase {
    id: case_id,
    briefing: case.briefing,
    lead: account.name_of(db, case.lead_id),
    file: access.file(db, user, case_id),
  }
}

// Returns the new draft's id.
export mutation create(_: Staff, edit db: State, edit tx: Tx, briefing: Briefing) -> Text {
  id = tx.new_id()
  db.cases.insert(id, Case { lead_id: tx.user_id, briefing })
  db.files.insert(id, CaseFile {})
  db.notes.insert(id, Private(tx.user_id, Notes {}))
  id
}
