// What the server saves. Rows are held in memory, and each change is synced to a log on disk before
// the reply is sent. rules.stet says how they may change.
part rules
part validity

import server/members
import server/private_rows { Private }
import server/saved_state
import server/store
import ../share/briefing { Briefing }
import ../share/case_file { CaseFile, FindingId }
import ../share/report { Link, Report }
import ../share/stage { Stage }
import ./file_edits
import ./marking
import ./roles { Role }

pub type UserName = Text
  where not it.is_blank() and it.char_count() <= 100, "Enter a name of up to 100 characters."

pub data Case {
  lead_id: Text,
  briefing: Briefing,
  stage: Stage = :draft,
  since: Moment,  // when it reached that stage
  deadline: Moment? = none,
}

pub fn Case.is_overdue(self, now: Moment) -> Bool {
  // The rules and the mutations both call this, so only this claim would notice a mistake in it.
  claim if @deadline is some(deadline) { result == not (now < deadline) } else { not result }

  @deadline is some(at) and at <= now
}

pub data CaseIndexes { lead: store.Index<Text>, stage: store.Index<Int>, deadline: store.Due }

pub CaseIndexes is store.Indexes<Text, Case> {
  fn add_keys(edit self, _id: Text, case: Case) {
    @lead.add(case.lead_id)
    @stage.add(Int(case.stage))
    if case.stage is :open { @deadline.add(case.deadline) }
  }
}

pub type Explanation = Text where it.char_count() <= 1_000, "Keep this to 1,000 characters."

// What the lead knows and the trainees have to work out.
pub data Notes { supports: Set<Link> = Set(), explanations: Map<FindingId, Explanation> = Map() }

// Whether they name only this file's cards and findings.
pub fn Notes.fit(self, file: CaseFile) -> Bool {
  claim result == @belong_to(file)

  @supports.all(link => file.card(link.card) is not none and file.finding(link.finding) is not none)
    and @explanations.all((id, _) => file.finding(id) is not none)
}

// The same rule, for claims.
pub spec fn Notes.belong_to(self, file: CaseFile) -> Bool {
  opaque
  (every link in @supports {
    file.card(link.card) is not none and file.finding(link.finding) is not none
  }) and every id, _ in @explanations { file.finding(id) is not none }
}

// Moves what they say of a finding to its new id.
pub fn Notes.move(edit self, from_id: FindingId, to_id: FindingId) {
  claim every link: Link {
    @supports.has(link)
      == ((link.finding != from_id and (old @supports).has(link))
        or (link.finding == to_id and (old @supports).has(Link { ..link, finding: from_id })))
  }

  claim every id: FindingId {
    if @explanations.has(id) {
      id == to_id or (id != from_id and (old @explanations).has(id))
    }
  }

  @supports = Set.of(@supports.map(link => {
    if link.finding == from_id { Link { ..link, finding: to_id } } else { link }
  }))

  if @explanations.swap_remove(from_id) is some(explanation) { @explanations[to_id] = explanation }
}

// The ids of those whom a case's lead has chosen. A case has no such row until she first chooses.
pub data Class { chosen: Set<Text> = Set() }

// The case's id and the trainee's.
pub type ReportKey = (Text, Text)

// That someone is taking part in a case. Its lead may know this much before closing, so it's kept
// apart from their report.
pub data Attempt { is_handed_in: Bool = false }

pub data AttemptIndexes { trainee: store.Index<Text> }

pub AttemptIndexes is store.Indexes<ReportKey, Attempt> {
  fn add_keys(edit self, key: ReportKey, _attempt: Attempt) { @trainee.add(key.1) }
}

pub type State {
  // By user id. Show these to others, and not email addresses.
  pub names: store.Table<Text, UserName> = store.Table(),
  pub cases: store.Table<Text, Case, store.InMemory, CaseIndexes> = store.Table(),  // by id
  pub files: store.Table<Text, CaseFile> = store.Table(),                           // by case
  pub notes: store.Table<Text, Private<Notes>> = store.Table(),                     // by case
  pub attempts: store.Table<ReportKey, Attempt, store.InMemory, AttemptIndexes> = store.Table(),
  pub reports: store.Table<ReportKey, Private<Report>> = store.Table(),
  pub classes: store.Table<Text, Class> = store.Table(),  // by case
}

pub State is store.Tables

// Those who started before cases had classes were never chosen, and are in the class all the same.
pub fn State.is_in_class(self, case_id: Str, person_id: Str) -> Bool {
  // The rules and the exports both call this, so only this claim would notice a mistake in it.
  claim result
    == (@attempts.row((case_id, person_id)) is not none
      or (@classes.row(case_id) is some(class) and class.chosen.has(person_id)))

  @attempts.has((case_id, person_id))
    or (@classes.read(case_id, class => class.chosen.has(person_id)) else false)
}

pub const database = saved_state.Database<State>.new()

// Users sign in with an email address that they've shown is theirs. Their session is in a cookie.
pub const store_options: saved_state.Options = saved_state.Options {
  members: members.Options {
    token_transport: :cookie,
    names: :confirmed_emails,
    // So that an admin who leaves can be removed by another.
    top_role: Role.admin.rank(),
  },
}
