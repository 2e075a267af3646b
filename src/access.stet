// Who may see and do what. Queries and mutations get their rows from these functions, and don't
// test the user themselves.
import calls
import server/backend { User }
import server/private_rows
import ../share/case_file { CaseFile }
import ./roles { Role }
import ./state { Case, Notes, State }

pub fn is_lead(user: User) -> Bool { user.role >= Role.lead.rank() }
pub fn is_admin(user: User) -> Bool { user.role >= Role.admin.rank() }

// The cases on this user's first screen, by id.
pub fn listed_cases(db: State, user: User) -> List<(Text, Case)> {
  db.cases.all_with_key(it => it.lead, user.id).reversed().to_list()
}

// Someone else's draft gets the same answer as a case that doesn't exist.
pub fn case(db: State, user: User, id: Str) -> Case {
  if db.cases.get(id) is some(found) and found.lead_id == user.id { return found }
  fail calls.not_found("There's no such case. It may have been deleted.")
}

pub fn file(db: State, user: User, id: Str) -> CaseFile {
  _ = case(db, user, id)
  db.files.get(id) else panic("every case has a file")
}

// Returns none if the user may not see the notes.
pub fn notes(db: State, user: User, id: Str) -> Notes? {
  claim if succeeds and result is not none { db.cases.row(id)?.lead_id == user.id }

  _ = case(db, user, id)
  stored = db.notes.get(id) else panic("every case has notes")
  stored.read(private_rows.read_as(stored.owner))
}

// All that a lead writes.
pub data Work { case: Case, file: CaseFile, notes: Notes }

pub fn own_work(db: State, user: User, id: Str) -> Work {
  Work {
    case: case(db, user, id),
    file: file(db, user, id),
    notes: notes(db, user, id) else panic("a lead can read her own notes"),
  }
}

// The same, for changing it.
pub fn own_draft(db: State, user: User, id: Str) -> Work { own_work(db, user, id) }
