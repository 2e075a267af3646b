// What the server saves, and the rules that it follows. Rows are held in memory, and each change is
// synced to a log on disk before the reply is sent.
import server/members
import server/private_rows { Private }
import server/saved_state
import server/store
import ../share/briefing { Briefing }
import ../share/case_file { CaseFile, FindingId }
import ../share/report { Link }
import ./roles { Role }

pub type UserName = Text
  where not it.is_blank() and it.char_count() <= 100, "Enter a name of up to 100 characters."

pub data Case { lead_id: Text, briefing: Briefing }

pub data CaseIndexes { lead: store.Index<Text> }

pub CaseIndexes is store.Indexes<Text, Case> {
  fn add_keys(edit self, _id: Text, case: Case) { @lead.add(case.lead_id) }
}

pub type Explanation = Text where it.char_count() <= 1_000, "Keep this to 1,000 characters."

// What the lead knows and the trainees have to work out.
pub data Notes { supports: Set<Link> = Set(), explanations: Map<FindingId, Explanation> = Map() }

pub type State {
  // By user id. Show these to others, and not email addresses.
  pub names: store.Table<Text, UserName> = store.Table(),
  pub cases: store.Table<Text, Case, store.InMemory, CaseIndexes> = store.Table(),  // by id
  pub files: store.Table<Text, CaseFile> = store.Table(),                           // by case
  pub notes: store.Table<Text, Private<Notes>> = store.Table(),                     // by case
}

pub State is store.Tables

pub const database = saved_state.Database<State>.new()

// Users sign in with an email address that they've shown is theirs. Their session is in a cookie.
pub const store_options: saved_state.Options = saved_state.Options {
  members: members.Options {
    token_transport: :cookie,
    names: :confirmed_emails,
    // So that an admin who leaves can be removed by another.
    top_role: Role.admin.rank(),
  },
}

pub State is saved_state.Stored {
  keeps_members = true
  keeps_jobs = true
  staff_role = Role.lead.rank()  // The lowest rank for an export that takes `Staff`.

  // This runs after every change, whichever mutation, job or sign-up made it. If a rule is broken,
  // nothing is saved. `stet prove` shows that no change can break one that has a `proved require`.
  fn rules(before: State, after: State, edit tx: saved_state.Tx) {
    State { names, cases, files, notes } = after
    is_lead = tx.role >= Role.lead.rank()

    only_own_name = names.all_changes(before.names, (member_id, _, _) => member_id == tx.user_id)
    tx.guard_rule("only a lead can set someone else's name", only_own_name or is_lead)

    own_cases = cases.all_new_values(
      before.cases,
      case => case.lead_id,
      id => { id == tx.user_id and is_lead },
    )
    kept_own_cases = tx.keeps_rule("only a lead starts a case, in her own name", own_cases)
    proved require kept_own_cases

    only_own_drafts = files.all_changes(
      before.files,
      (id, _, _) => may_write(before, after, id, tx.user_id),
    ) and notes.all_changes(before.notes, (id, _, _) => may_write(before, after, id, tx.user_id))
    kept_drafts = tx.keeps_rule("only its lead changes a case's file and notes", only_own_drafts)
    proved require kept_drafts
  }

  fn invariants(before: State, after: State, edit checks: saved_state.Checks) {
    are_sound = after.files.all_changes(before.files, (_, _, file) => file?.is_sound() != false)
    checks.guard_rule("every card has a source, and no id is used twice", are_sound)
  }
}

// Whether the case is this user's to write. One that's being added goes by its new row.
fn may_write(before: State, after: State, id: Str, user_id: Str) -> Bool {
  case = before.cases.get(id) else after.cases.get(id) else return false
  case.lead_id == user_id
}
