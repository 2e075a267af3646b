// Listing cases, and starting one.
import server/backend { Staff, Tx, User }
import ../share/briefing { Briefing }
import ./access
import ./account
import ./state { Case, State }

pub data ListedCase { key id: Text, briefing: Briefing, lead: Text }

export query list(user: User, db: State) -> List<ListedCase> {
  access.listed_cases(db, user).map(((id, case)) => ListedCase {
    id,
    briefing: case.briefing,
    lead: account.name_of(db, case.lead_id),
  })
}

// Returns the new draft's id.
export mutation create(_: Staff, edit db: State, edit tx: Tx, briefing: Briefing) -> Text {
  id = tx.new_id()
  db.cases.insert(id, Case { lead_id: tx.user_id, briefing })
  id
}
