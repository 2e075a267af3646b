// Listing cases, reading one, and starting one.
import server/backend { Staff, Tx, User }
import server/private_rows { Private }
import ../share/briefing { Briefing }
import ../share/case_file { CaseFile }
import ../share/report { Marks, Score }
import ../share/stage { Stage }
import ./access { Work }
import ./account
import ./debrief
import ./file_edits
import ./roles
import ./roles { Role }
import ./sample_case
import ./state { Case, Notes, State }

// Where the user stands with a case.
pub type Standing =
  | writing(cards: Int)
  | leading(reports: Int)
  | not_in_class
  | not_started
  | working
  | handed_in
  | marked(credits: Int, possible: Int, score: Score?)

pub data ListedCase {
  key id: Text,
  briefing: Briefing,
  lead: Text,
  stage: Stage,
  since: Moment,
  deadline: Moment?,
  standing: Standing,
}

// Gives the cases that have changed stage most recently first.
export query list(user: User, db: State) -> List<ListedCase> {
  claim if succeeds {
    every case in result { has_own_credits(case.standing, db, user, case.id) }
  }

  // Nobody is sent someone else's draft, and only an admin is sent another class's case.
  claim if succeeds {
    every case in result {
      db.cases.row(case.id) is some(saved)
        and saved.briefing == case.briefing
        and (saved.stage is not :draft or saved.lead_id == user.id)
        and (saved.lead_id == user.id
          or user.role >= Role.admin.rank()
          or db.is_in_class(case.id, user.id))
    }
  }

  listed = access.listed_cases(db, user).map(((id, case)) => ListedCase {
    id,
    briefing: case.briefing,
    lead: account.name_of(db, case.lead_id),
    stage: case.stage,
    since: case.since,
    deadline: case.deadline,
    standing: standing_with(db, user, id, case),
  })

  listed.sorted_by(case => case.since).reversed()
}

// Whether any credits and score that it shows come from the user's own marks on this case.
spec fn has_own_credits(standing: Standing, db: State, user: User, id: Str) -> Bool {
  opaque

  :marked(credits, possible, score) = standing else return true
  any marks: Marks {
    debrief.are_marks_for(marks, db, id, user.id)
      and credits
        == marks.chosen.count(mark => mark.stance is :report and mark.verdict is :corroborated)
      and possible == marks.possible
      and score == marks.score
  }
}

pub fn standing_with(db: State, user: User, id: Str, case: Case) -> Standing {
  claim if succeeds { has_own_credits(result, db, user, id) }
  claim if succeeds and case.stage is :draft and db.cases.row(id) == case {
    case.lead_id == user.id
  }

  if case.stage is :draft { return :writing(access.file(db, user, id).cards.size) }
  if access.leads(user, case) { return :leading(db.attempts.count_under(id)) }
  if not access.is_in_class(db, user, id) { return :not_in_class }
  if not access.takes_part(db, user, id) { return :not_started }
  if debrief.marks_of(db, user, id, user.id) is some(marks) {
    return :marked(marks.credits(), marks.possible, marks.score)
  }

  if access.own_attempt(db, user, id).is_handed_in { :handed_in } else { :working }
}

pub data ShownCase {
  id: Text,
  briefing: Briefing,
  lead: Text,
  stage: Stage,
  deadline: Moment?,
  file: CaseFile,
  is_mine: Bool,
  is_in_class: Bool,
  may_change_class: Bool,
  may_open: Bool,
  may_close: Bool,
  may_copy: Bool,
}

export query get(user: User, db: State, case_id: Text) -> ShownCase {
  claim if succeeds { db.files.row(case_id) == result.file }

  case = access.case(db, user, case_id)
  ShownCase {
    id: case_id,
    briefing: case.briefing,
    lead: account.name_of(db, case.lead_id),
    stage: case.stage,
    deadline: case.deadline,
    file: access.file(db, user, case_id),
    is_mine: access.leads(user, case),
    is_in_class: access.is_in_class(db, user, case_id),
    may_change_class: access.may_change_class(user, case),
    may_open: access.may_open(user, case),
    may_close: access.may_close(db, user, case_id, case),
    may_copy: access.leads(user, case) and access.is_lead(user),
  }
}

// Each of these returns the new draft's id.

export mutation create(_: Staff, edit db: State, edit tx: Tx, briefing: Briefing) -> Text {
  claim if succeeds { db.cases.row(result)?.briefing.scores_judgment == true }

  scored = Briefing { ..briefing, scores_judgment: true }
  add_draft(edit db, edit tx, scored, CaseFile {}, Notes {})
}

export mutation load_sample(_: Staff, edit db: State, edit tx: Tx) -> Text {
  (file, notes) = sample_case.file_and_notes(edit tx)
  add_draft(edit db, edit tx, sample_case.introduction, file, notes)
}

// For running a case with another class. The class and the reports aren't copied.
export mutation duplicate(user: User, edit db: State, edit tx: Tx, case_id: Text) -> Text {
  roles.check_at_least(tx.role, :lead)
  Work { case, file, notes } = access.own_work(db, user, case_id)
  add_draft(edit db, edit tx, case.briefing, file, notes)
}

fn add_draft(
  edit db: State,
  edit tx: Tx,
  briefing: Briefing,
  file: CaseFile,
  notes: Notes,
) -> Text {
  proved require if db.is_valid() { file_edits.is_well_formed(file) and notes.belong_to(file) }
  claim db.cases.row(result)?.briefing == briefing
  claim if (old db).is_valid() { db.is_valid() }
  claim if (old db).is_valid() {
    every person_id: Text { not db.is_in_class(result, person_id) }
  }

  id = tx.new_id()
  db.cases.insert(id, Case { lead_id: tx.user_id, briefing, since: tx.now })
  db.files.insert(id, file)
  db.notes.insert(id, Private(tx.user_id, notes))
  id
}
