// Who may see and do what. Queries and mutations get their rows from these functions, and don't
// test the user themselves.
import calls
import server/backend { Tx, User }
import server/private_rows
import ../share/case_file { CaseFile }
import ../share/report { Report }
import ../share/stage { Stage }
import ./file_edits
import ./roles { Role }
import ./state { Attempt, Case, Class, Notes, State }

pub fn is_lead(user: User) -> Bool { user.role >= Role.lead.rank() }
pub fn is_admin(user: User) -> Bool { user.role >= Role.admin.rank() }

// ## Cases

pub fn leads(user: User, case: Case) -> Bool { case.lead_id == user.id }

fn may_see(db: State, user: User, id: Str, case: Case) -> Bool {
  leads(user, case) or (case.stage is not :draft and (is_admin(user) or is_in_class(db, user, id)))
}

// An admin may too, in case its lead has left. One who is taking part may not, or they could get at
// the answers whenever they liked.
pub fn may_close(db: State, user: User, id: Str, case: Case) -> Bool {
  case.stage is :open and (leads(user, case) or (is_admin(user) and not takes_part(db, user, id)))
}

// The cases on this user's first screen, by id: their own, those that they've taken part in, and
// the open ones that they may see.
pub fn listed_cases(db: State, user: User) -> List<(Text, Case)> {
  claim every listed in result { db.cases.row(listed.0) == listed.1 }

  var ids = Set.of(db.cases.all_with_key(it => it.lead, user.id).keys())
  ids.extend(db.attempts.all_with_key(it => it.trainee, user.id).keys().map(key => copy key.0))
  ids.extend(db.cases.all_with_key(it => it.stage, Int(Stage.open)).keys())
  db.cases.get_all(ids.into_list()).filter(((id, found)) => may_see(db, user, id, found))
}

// A case that the user may not see gets the same answer as a case that doesn't exist.
pub fn case(db: State, user: User, id: Str) -> Case {
  claim if succeeds { db.cases.row(id) == result }
  claim if succeeds and result.stage is :draft { result.lead_id == user.id }
  claim succeeds == is_shown(db, user, id)

  if db.cases.get(id) is some(found) and may_see(db, user, id, found) { return found }
  fail calls.not_found(
    "There's no such case. It may have been deleted or made a draft again, or you may not be in its class."
  )
}

spec fn is_shown(db: State, user: User, id: Str) -> Bool {
  db.cases.row(id) is some(found)
    and (found.lead_id == user.id
      or (found.stage is not :draft
        and (user.role >= Role.admin.rank() or db.is_in_class(id, user.id))))
}

pub fn file(db: State, user: User, id: Str) -> CaseFile {
  _ = case(db, user, id)
  db.files.get(id) else panic("every case has a file")
}

pub fn own_case(db: State, user: User, id: Str) -> Case {
  found = case(db, user, id)
  if not leads(user, found) { fail calls.forbidden("Only this case's lead can do that.") }
  found
}

pub fn may_open(user: User, case: Case) -> Bool {
  leads(user, case) and is_lead(user) and case.stage is :draft
}

pub fn draft_to_open(db: State, user: User, id: Str, tx: Tx) -> Work {
  draft = own_draft(db, user, id)
  check_still_lead(tx, "open a case")
  draft
}

// A lead who is made a trainee keeps her cases, so that she can finish one, but lets nobody new in.
fn check_still_lead(tx: Tx, deed: Str) {
  if tx.role < Role.lead.rank() {
    fail calls.forbidden("You're no longer a lead auditor, so you can't {deed}.")
  }
}

pub fn case_to_close(db: State, user: User, id: Str, now: Moment) -> Case {
  found = case(db, user, id)
  check_open(found, now)
  if not may_close(db, user, id, found) {
    fail calls.forbidden("Only its lead, or an admin who isn't taking part, can close a case.")
  }

  found
}

pub fn check_open(found: Case, now: Moment) {
  if found.stage is :draft { fail calls.invalid("This case isn't open yet.") }
  if found.stage is :closed or found.is_overdue(now) {
    fail calls.invalid("This case has closed, so nothing in it can change.")
  }
}

// A closed case's notes and reports are for its lead and those who took part. Keeping them from
// everyone else lets her run a copy of it with another class.
fn is_in_debrief(db: State, user: User, id: Str, found: Case) -> Bool {
  found.stage is :closed and (leads(user, found) or takes_part(db, user, id))
}

// The ids of the cases whose marks the user may see.
pub fn debriefed_cases(db: State, user: User) -> List<Text> {
  db.cases.all()
    .to_list()
    .filter(((id, found)) => is_in_debrief(db, user, id, found))
    .map(entry => copy entry.0)
}

// ## Classes

pub fn is_in_class(db: State, user: User, id: Str) -> Bool { db.is_in_class(id, user.id) }

pub fn may_change_class(user: User, case: Case) -> Bool {
  leads(user, case) and is_lead(user) and case.stage is not :closed
}

pub fn class_to_change(db: State, user: User, id: Str, tx: Tx) -> Class {
  found = own_case(db, user, id)
  check_still_lead(tx, "change a class")
  if found.stage is :closed or found.is_overdue(tx.now) {
    fail calls.invalid("This case has closed, so its class can't change.")
  }

  db.classes.get(id) else Class {}
}

// The ids of those in the class. It's for choosing them and for deciding when to close, so nobody
// else gets any.
pub fn roster(db: State, user: User, id: Str) -> List<Text> {
  claim if succeeds
      and db.cases.row(id) is some(saved)
      and (leads(user, saved) or may_close(db, user, id, saved)) {
    every person_id: Text {
      result.has(person_id)
        == (db.attempts.row((id, person_id)) is not none
          or (db.is_in_class(id, person_id) and db.names.row(person_id) is not none))
    }
  }

  found = case(db, user, id)
  if not leads(user, found) and not may_close(db, user, id, found) { return [] }
  started = db.attempts.all().under(id).keys().map(key => copy key.1)
  chosen = (db.classes.get(id) else Class {}).chosen.into_list()

  // A withdrawn invitation loses its name, and its id is never used again. The secrecy proof needs
  // the filter to be given just these tables.
  names = db.names
  attempts = db.attempts
  started + chosen.filter(person_id => names.has(person_id) and not attempts.has((id, person_id)))
}

// ## The lead's notes

// Returns none if the user may not see them.
pub fn notes(db: State, user: User, id: Str) -> Notes? {
  claim if succeeds and result is not none and db.cases.row(id)?.lead_id != user.id {
    db.cases.row(id)?.stage == :closed and db.attempts.row((id, user.id)) is not none
  }

  found = case(db, user, id)
  if not leads(user, found) and not is_in_debrief(db, user, id, found) { return none }
  stored = db.notes.get(id) else panic("every case has notes")
  stored.read(private_rows.read_as(stored.owner))
}

// All that a lead writes.
pub data Work { case: Case, file: CaseFile, notes: Notes }

pub spec fn Work.is_valid(self) -> Bool {
  file_edits.is_well_formed(@file) and @notes.belong_to(@file)
}

pub fn own_work(db: State, user: User, id: Str) -> Work {
  claim if succeeds and db.is_valid() { result.is_valid() }

  Work {
    case: own_case(db, user, id),
    file: file(db, user, id),
    notes: notes(db, user, id) else panic("a lead can read her own notes"),
  }
}

// The same, for changing it.
pub fn own_draft(db: State, user: User, id: Str) -> Work {
  work = own_work(db, user, id)
  if work.case.stage is not :draft {
    fail calls.invalid("This case has been opened, so its file and notes can't change.")
  }

  work
}

// ## Reports

pub fn takes_part(db: State, user: User, case_id: Str) -> Bool {
  db.attempts.has((case_id, user.id))
}

pub fn own_attempt(db: State, user: User, case_id: Str) -> Attempt {
  db.attempts.get((case_id, user.id)) else fail calls.invalid("Start your report first.")
}

// Returns none if there's no such report, or the user may not see it.
pub fn report_by(db: State, user: User, case_id: Str, author_id: Str) -> Report? {
  claim if succeeds and result is not none and author_id != user.id {
    db.cases.row(case_id)?.stage == :closed
      and (db.cases.row(case_id)?.lead_id == user.id
        or db.attempts.row((case_id, user.id)) is not none)
  }

  found = case(db, user, case_id)
  if author_id != user.id and not is_in_debrief(db, user, case_id, found) { return none }
  stored = try db.reports.get((case_id, author_id))
  stored.read(private_rows.read_as(author_id))
}

pub fn case_to_report_on(db: State, user: User, id: Str, now: Moment) -> Case {
  found = case(db, user, id)
  if leads(user, found) {
    fail calls.forbidden("You wrote this case, so you can't report on it.")
  }

  if not is_in_class(db, user, id) {
    fail calls.forbidden("Only those in this case's class can report on it.")
  }

  check_open(found, now)
  found
}

pub fn report_to_edit(db: State, user: User, case_id: Str, now: Moment) -> Report {
  _ = case_to_report_on(db, user, case_id, now)
  if own_attempt(db, user, case_id).is_handed_in {
    fail calls.invalid("You've handed this report in. Take it back to change it.")
  }

  report_by(db, user, case_id, user.id) else panic("starting saves a report")
}

// The ids of those whose marks the user may see.
pub fn debriefed_authors(db: State, user: User, case_id: Str) -> List<Text> {
  claim succeeds == is_shown(db, user, case_id)
  claim if succeeds { result.all_distinct(it => it) }
  claim if succeeds {
    every author_id: Text {
      result.has(author_id)
        == (db.cases.row(case_id) is some(found)
          and found.stage is :closed
          and (found.lead_id == user.id or db.attempts.row((case_id, user.id)) is not none)
          and db.attempts.row((case_id, author_id)) is not none)
    }
  }

  if not is_in_debrief(db, user, case_id, case(db, user, case_id)) { return [] }
  db.attempts.all().under(case_id).keys().map(key => copy key.1)
}
