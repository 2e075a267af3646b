// A trainee's own report, while its case is open. Nothing here reads the lead's notes, so no answer
// or refusal can hint at them. The last call only forwards to classes.stet.
import calls { SavedText, TextEdit }
import server/backend { Tx, User }
import server/private_rows { Private }
import ../share/case_file { CardId, FindingId }
import ../share/report { Dropped, Link, Report, Stance }
import ./access
import ./classes
import ./report_edits
import ./state { Attempt, State }

pub data OwnReport { report: Report, is_handed_in: Bool }

// Returns none if the user hasn't started.
export query mine(user: User, db: State, case_id: Text) -> OwnReport? {
  claim if succeeds and result is some(own) {
    db.report_at((case_id, user.id)) == own.report
      and db.attempts.row((case_id, user.id))?.is_handed_in == own.is_handed_in
  }

  claim if db.is_valid() and db.attempts.row((case_id, user.id)) is not none {
    succeeds and result is not none
  }

  report = try access.report_by(db, user, case_id, user.id)
  OwnReport { report, is_handed_in: access.own_attempt(db, user, case_id).is_handed_in }
}

// ## Writing one
// The rules would hold of a server that refused everything, so these claim what's accepted too.

// Whether the user is in the class of someone else's case, which is open with time left.
spec fn takes_reports(db: State, user: User, case_id: Str, now: Moment) -> Bool {
  db.cases.row(case_id) is some(case)
    and case.lead_id != user.id
    and db.is_in_class(case_id, user.id)
    and case.stage is :open
    and if case.deadline is some(deadline) { now < deadline }
}

spec fn may_edit(db: State, user: User, case_id: Str, now: Moment) -> Bool {
  takes_reports(db, user, case_id, now)
    and db.attempts.row((case_id, user.id))?.is_handed_in == false
}

export mutation start(user: User, edit db: State, edit tx: Tx, case_id: Text) {
  claim succeeds == takes_reports(old db, user, case_id, tx.now)
  claim if succeeds and (old db).attempts.row((case_id, user.id)) is none {
    may_edit(db, user, case_id, tx.now)
      and db.report_at((case_id, user.id)) is some(blank)
      and blank.findings.is_empty()
      and blank.citations.is_empty()
      and blank.follow_ups.is_empty()
      and blank.next_steps.is_empty()
  }

  // Starting again, as from a second tab, loses no work.
  claim if (old db).attempts.row((case_id, user.id)) is not none { identical(db, old db) }

  _ = access.case_to_report_on(db, user, case_id, tx.now)
  if access.takes_part(db, user, case_id) { return }
  db.attempts.insert((case_id, user.id), Attempt {})
  save(edit db, user, case_id, Report {})
}

// Returns what this took out of the report, for an Undo. The screen may not have shown it all.
export mutation set_chosen(
  user: User,
  edit db: State,
  edit tx: Tx,
  case_id: Text,
  finding: FindingId,
  is_chosen: Bool,
) -> Dropped {
  claim if (old db).is_valid() {
    succeeds
      == (may_edit(old db, user, case_id, tx.now)
        and (old db).files.row(case_id) is some(file)
        and file.finding(finding) is not none)
  }

  claim if succeeds {
    (old db).report_at((case_id, user.id)) is some(was)
      and db.report_at((case_id, user.id)) is some(saved)
      and report_edits.is_after_choosing(saved, was, finding, is_chosen)
      and (result.stance is :follow_up) == (not is_chosen and was.follow_ups.has(finding))
      and (is_chosen or result.next_step == (was.next_steps.get(finding)?.text else ""))
      and every card: CardId {
        result.cards.has(card) == (not is_chosen and was.citations.has(Link { card, finding }))
      }
  }

  claim if succeeds and (old db).is_valid() { db.is_valid() }

  var report = access.report_to_edit(db, user, case_id, tx.now)
  held = Dropped {
    cards: report.cards_for(finding),
    stance: report.stance_on(finding),
    next_step: report.next_step_for(finding).text,
  }

  report_edits.set_chosen(edit report, access.file(db, user, case_id), finding, is_chosen)
  save(edit db, user, case_id, report)
  if is_chosen { Dropped {} } else { held }
}

// It's one change, so that handing in or closing can't catch a follow-up half restored, as a
// Report. Returns the next step as it's now saved.
export mutation undo_drop(
  user: User,
  edit db: State,
  edit tx: Tx,
  case_id: Text,
  finding: FindingId,
  dropped: Dropped,
) -> SavedText {
  claim if succeeds {
    (old db).report_at((case_id, user.id)) is some(was)
      and db.report_at((case_id, user.id)) is some(saved)
      and report_edits.is_after_restoring(saved, was, finding, dropped)
  }

  var report = access.report_to_edit(db, user, case_id, tx.now)
  (case, file) = (access.case(db, user, case_id), access.file(db, user, case_id))
  report_edits.restore(edit report, file, case.briefing, finding, dropped, tx.new_id())
  save(edit db, user, case_id, report)
  report.next_step_for(finding)
}

export mutation set_cited(
  user: User,
  edit db: State,
  edit tx: Tx,
  case_id: Text,
  link: Link,
  is_cited: Bool,
) {
  claim if (old db).is_valid()
      and may_edit(old db, user, case_id, tx.now)
      and (old db).cases.row(case_id) is some(case)
      and (old db).files.row(case_id) is some(file)
      and (old db).report_at((case_id, user.id)) is some(was) {
    if report_edits.has_room(was, file, case.briefing.citation_limit, link, is_cited) { succeeds }
  }

  claim if succeeds {
    (old db).report_at((case_id, user.id)) is some(was)
      and db.report_at((case_id, user.id)) is some(saved)
      and report_edits.is_after_citing(saved, was, link, is_cited)
  }

  claim if succeeds and (old db).is_valid() { db.is_valid() }

  var report = access.report_to_edit(db, user, case_id, tx.now)
  limit = access.case(db, user, case_id).briefing.citation_limit
  report_edits.set_cited(edit report, access.file(db, user, case_id), limit, link, is_cited)
  save(edit db, user, case_id, report)
}

spec fn may_follow_up(
  db: State,
  user: User,
  case_id: Str,
  now: Moment,
  finding: FindingId,
) -> Bool {
  may_edit(db, user, case_id, now)
    and db.cases.row(case_id)?.briefing.scores_judgment == true
    and db.report_at((case_id, user.id)) is some(report)
    and report.findings.has(finding)
}

export mutation set_stance(
  user: User,
  edit db: State,
  edit tx: Tx,
  case_id: Text,
  finding: FindingId,
  stance: Stance,
) {
  claim if (old db).is_valid() {
    succeeds == may_follow_up(old db, user, case_id, tx.now, finding)
  }

  claim if succeeds {
    (old db).report_at((case_id, user.id)) is some(was)
      and db.report_at((case_id, user.id)) is some(saved)
      and report_edits.is_after_switching(saved, was, finding, stance)
  }

  var report = access.report_to_edit(db, user, case_id, tx.now)
  scores_judgment = access.case(db, user, case_id).briefing.scores_judgment
  report_edits.set_stance(edit report, scores_judgment, finding, stance)
  save(edit db, user, case_id, report)
}

// Returns the next step as it's now saved.
export mutation write_next_step(
  user: User,
  edit db: State,
  edit tx: Tx,
  case_id: Text,
  finding: FindingId,
  typed: TextEdit,
) -> SavedText {
  claim if (old db).is_valid() {
    succeeds
      == (may_follow_up(old db, user, case_id, tx.now, finding)
        and typed.text.char_count() <= 300
        and (old db).report_at((case_id, user.id)) is some(was)
        and report_edits.with_typing(was, finding, typed) is not none)
  }

  claim if succeeds {
    (old db).report_at((case_id, user.id)) is some(was)
      and db.report_at((case_id, user.id)) is some(saved)
      and report_edits.is_after_writing(saved, was, finding, typed)
  }

  var report = access.report_to_edit(db, user, case_id, tx.now)
  scores_judgment = access.case(db, user, case_id).briefing.scores_judgment
  report_edits.write_next_step(edit report, scores_judgment, finding, typed)
  save(edit db, user, case_id, report)
  report.next_step_for(finding)
}

export mutation set_handed_in(
  user: User,
  edit db: State,
  edit tx: Tx,
  case_id: Text,
  is_handed_in: Bool,
) {
  claim succeeds
    == (takes_reports(old db, user, case_id, tx.now)
      and (old db).attempts.row((case_id, user.id)) is not none)
  claim if succeeds {
    db.attempts.row((case_id, user.id))?.is_handed_in == is_handed_in
  }

  claim identical(db.reports, old db.reports)

  _ = access.case_to_report_on(db, user, case_id, tx.now)
  _ = access.own_attempt(db, user, case_id)
  db.attempts.put((case_id, user.id), Attempt { is_handed_in })
}

fn save(edit db: State, user: User, case_id: Str, report: Report) {
  db.reports.put((case_id, user.id), Private(user.id, report))
}

// ## The class

// This is about the class, but a call's address comes from its file, and this one has to stay.
export query roster(user: User, db: State, case_id: Text) -> List<classes.Member> {
  // So the claims there hold of what's sent.
  claim if succeeds { result == classes.roster(user, db, case_id) }
  claim if db.cases.row(case_id)?.lead_id == user.id { succeeds }

  classes.roster(user, db, case_id)
}
