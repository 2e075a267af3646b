// Who may see and do what. Queries and mutations get their rows from these functions, and don't
// test the user themselves.
import server/backend { User }
import ./roles { Role }
import ./state { Case, State }

pub fn is_lead(user: User) -> Bool { user.role >= Role.lead.rank() }
pub fn is_admin(user: User) -> Bool { user.role >= Role.admin.rank() }

// The cases on this user's first screen, by id.
pub fn listed_cases(db: State, user: User) -> List<(Text, Case)> {
  db.cases.all_with_key(it => it.lead, user.id).reversed().to_list()
}
