// The rules that every change has to follow, whichever mutation, job or sign-up made it. If one is
// broken, nothing is saved. `stet prove` shows that no change breaks one that has `proved require`.
part of state

pub State is saved_state.Stored {
  keeps_members = true
  keeps_jobs = true
  staff_role = Role.lead.rank()  // The lowest rank for an export that takes `Staff`.

  fn rules(before: State, after: State, edit tx: saved_state.Tx) {
    // A new table won't compile until it's listed here, which is a reminder to give it a rule.
    State { names, cases, files, notes, attempts, reports, classes } = after
    (is_lead, is_admin) = (tx.role >= Role.lead.rank(), tx.role >= Role.admin.rank())

    only_own_name = names.all_changes(before.names, (member_id, _, _) => member_id == tx.user_id)
    tx.guard_rule("only a lead can set someone else's name", only_own_name or is_lead)

    // ## Cases

    // The notes are shown to whoever leads the case, so a new lead would be handed them.
    same_lead = cases.all_changes(before.cases, (_, old_case, new_case) => {
      old_case is none or new_case is none or new_case?.lead_id == old_case?.lead_id
    })

    kept_lead = tx.keeps_rule("a case keeps its lead", same_lead)
    proved require kept_lead

    own_cases =
      cases.all_new_values(before.cases, case => case.lead_id, id => id == tx.user_id and is_lead)
    kept_own_cases = tx.keeps_rule("only a lead starts a case, in her own name", own_cases)
    proved require kept_own_cases

    by_its_lead = cases.all_changes(before.cases, (id, old_case, new_case) => {
      was = old_case else return true
      is_neutral_admin = is_admin and not attempts.has((id, tx.user_id))
      was.lead_id == tx.user_id
        or (is_closing(was, new_case) and (is_neutral_admin or was.is_overdue(tx.now)))
    })

    kept_by_its_lead = tx.keeps_rule(
      "only its lead changes a case, but an admin or its deadline can close it",
      by_its_lead,
    )
    proved require kept_by_its_lead

    closed_for_good = cases.all_old_rows(before.cases, case => case.stage is not :closed)
    kept_closed = tx.keeps_rule("a closed case never changes", closed_for_good)
    proved require kept_closed

    in_order = cases.all_changes(before.cases, (_, old_case, new_case) => {
      (old_case is not none or new_case?.stage == :draft)
        and (old_case?.stage != :draft or new_case?.stage != :closed)
    })

    kept_order = tx.keeps_rule("a case starts as a draft, and is open before it closes", in_order)
    proved require kept_order

    opened_by_lead = cases.all_changes(before.cases, (_, old_case, new_case) => {
      old_case?.stage == :open or new_case?.stage != :open or is_lead
    })

    kept_opener = tx.keeps_rule("only someone who is still a lead opens a case", opened_by_lead)
    proved require kept_opener

    worth_opening = cases.all_changes(before.cases, (id, old_case, new_case) => {
      if old_case?.stage != :draft or new_case?.stage != :open { return true }
      files.get(id) is some(file)
        and notes.get(id) is some(stored)
        and stored.read(private_rows.read_as(stored.owner)) is some(written)
        and not marking.well_supported(file, written.supports).is_empty()
    })

    kept_worth = tx.keeps_rule("a case only opens if a finding could earn credit", worth_opening)
    proved require kept_worth

    // Trainees are sent the ids. Those from the counter are positive, and show what came first.
    unordered = cases.all_changes(before.cases, (id, old_case, new_case) => {
      if old_case?.stage != :draft or new_case?.stage != :open { return true }
      files.get(id) is some(file) and file.findings.all(it => Int(it.id) < 0)
    })

    kept_unordered = tx.keeps_rule("a case only opens if its findings' ids are random", unordered)
    proved require kept_unordered

    // The job that closes a case may be late, and the case mustn't get more time meanwhile.
    only_closes = cases.all_changes(before.cases, (_, old_case, new_case) => {
      was = old_case else return true
      was.stage is not :open or not was.is_overdue(tx.now) or is_closing(was, new_case)
    })

    kept_overdue = tx.keeps_rule("once its deadline has passed, a case can only close", only_closes)
    proved require kept_overdue

    in_future = cases.all_new_values(
      before.cases,
      case => case.deadline,
      deadline => if deadline is some(at) { tx.now < at } else { true },
    )
    kept_future = tx.keeps_rule("a new deadline is in the future", in_future)
    proved require kept_future

    same_briefing = cases.all_changes(before.cases, (_, old_case, new_case) => {
      old_case?.stage != :open or new_case?.briefing == old_case?.briefing
    })

    kept_briefing =
      tx.keeps_rule("an open case isn't deleted, and keeps its briefing", same_briefing)
    proved require kept_briefing

    only_drafts = files.all_changes(
      before.files,
      (id, _, _) => is_draft_of(tx.user_id, id, before, after),
    ) and notes.all_changes(before.notes, (id, _, _) => is_draft_of(tx.user_id, id, before, after))
    kept_drafts =
      tx.keeps_rule("a file and its notes only change in their lead's draft", only_drafts)
    proved require kept_drafts

    not_started = cases.all_changes(before.cases, (id, old_case, new_case) => {
      old_case?.stage != :open or new_case?.stage != :draft or attempts.count_under(id) == 0
    })

    kept_started = tx.keeps_rule("a case that someone has started isn't made a draft", not_started)
    proved require kept_started

    // ## Classes

    // A class also goes when its draft is deleted, which the rules above cover.
    chosen_by_its_lead = classes.all_changes(before.classes, (id, _, _) => {
      case = before.cases.get(id) else return false
      not cases.has(id)
        or (case.lead_id == tx.user_id
          and is_lead
          and case.stage is not :closed
          and not case.is_overdue(tx.now))
    })

    kept_classes = tx.keeps_rule(
      "only its lead changes a class, while she's a lead and the case has time left",
      chosen_by_its_lead,
    )
    proved require kept_classes

    // ## Reports

    own_reports = attempts.all_changes(
      before.attempts,
      (key, _, attempt) => attempt is not none and may_report(tx.user_id, tx.now, key, before),
    )
      and reports.all_changes(
        before.reports,
        (key, _, report) => report?.owner == key.1 and may_report(tx.user_id, tx.now, key, before),
      )
    kept_reports =
      tx.keeps_rule("only its author changes a report, while its case is open", own_reports)
    proved require kept_reports

    only_class =
      attempts.all_changes(before.attempts, (key, _, _) => before.is_in_class(key.0, key.1))
    kept_class = tx.keeps_rule("only someone in its class starts a case", only_class)
    proved require kept_class

    locked = reports.all_changes(
      before.reports,
      (key, _, _) => before.attempts.get(key)?.is_handed_in != true,
    )
    kept_locked = tx.keeps_rule("a report doesn't change while it's handed in", locked)
    proved require kept_locked

    // No change even tries to break one of the invariants below.
    if not tx.skips_proof {
      proved require if before.is_valid() { after.is_valid() }
    }
  }

  // What's true of the rows themselves. A new release also tests these on all that's been saved.
  fn invariants(before: State, after: State, edit checks: saved_state.Checks) {
    State { cases, files, notes, attempts, reports, classes, .. } = after

    // ## Cases

    are_whole = cases.all_changes(before.cases, (id, _, _) => after.is_whole(id))
      and files.all_changes(before.files, (id, _, _) => after.is_whole(id))
      and notes.all_changes(before.notes, (id, _, _) => after.is_whole(id))
    checks.guard_rule("a case has its file and its lead's notes", are_whole)

    are_sound = files.all_changes(before.files, (_, _, file) => file?.is_sound() != false)
    checks.guard_rule("every card has a source, and no id is used twice", are_sound)

    are_distinct = files.all_changes(before.files, (_, _, row) => {
      file = row else return true
      file_edits.has_no_repeats(file)
    })

    checks.guard_rule("no source or finding is entered twice", are_distinct)

    // A proof can't follow those two through all of the rows, so a start tests them again.
    checks.guard_rule(
      "the saved files are well formed",
      before.files.size() > 0 or after.has_well_formed_files(),
    )

    notes_fit = files.all_changes(before.files, (id, _, _) => after.notes_fit(id))
      and notes.all_changes(before.notes, (id, _, _) => after.notes_fit(id))
    checks.guard_rule("the notes name only their file's cards and findings", notes_fit)

    classes_fit = cases.all_changes(before.cases, (id, _, _) => after.class_fits(id))
      and classes.all_changes(before.classes, (id, _, _) => after.class_fits(id))
    checks.guard_rule("a class has its case, whose lead isn't in it", classes_fit)

    // ## Reports

    are_paired = attempts.all_changes(before.attempts, (key, _, _) => after.is_paired(key))
      and reports.all_changes(before.reports, (key, _, _) => after.is_paired(key))
    checks.guard_rule("someone has a report just if they've started", are_paired)

    reports_fit = reports.all_changes(before.reports, (key, _, _) => after.report_fits(key))
    checks.guard_rule("a report cites its case's cards, within the limit", reports_fit)

    follow_ups_fit = reports.all_changes(before.reports, (key, _, _) => after.follow_ups_fit(key))
    checks.guard_rule(
      "follow-ups are of chosen findings, in a case that scores judgment",
      follow_ups_fit,
    )

    // These tests are enough to show that the rows which a release starts on are valid.
    prove if before.is_valid() and checks.have_passed() {
      every id: Text { after.case_is_valid(id) }
    }

    proved require if before.is_valid() and checks.have_passed() { after.is_valid() }
  }
}

// Whether the case's three rows are all there, or all gone.
fn State.is_whole(self, id: Str) -> Bool {
  @cases.has(id) == @files.has(id) and @cases.get(id)?.lead_id == @notes.get(id)?.owner
}

fn State.has_well_formed_files(self) -> Bool {
  claim if result {
    every id: Text {
      if @files.row(id) is some(file) { file_edits.is_well_formed(file) }
    }
  }

  files = @files.all().values()
  for file in files {
    if not file.is_sound() or not file_edits.has_no_repeats(file) { return false }
  }

  true
}

fn State.notes_fit(self, id: Str) -> Bool {
  stored = @notes.get(id) else return true
  @files.get(id) is some(file)
    and stored.read(private_rows.read_as(stored.owner)) is some(notes)
    and notes.fit(file)
}

fn State.class_fits(self, id: Str) -> Bool {
  class = @classes.get(id) else return true
  @cases.get(id) is some(case) and not class.chosen.has(case.lead_id)
}

fn State.is_paired(self, key: ReportKey) -> Bool {
  if @attempts.has(key) { @reports.get(key)?.owner == key.1 } else { not @reports.has(key) }
}

// Whether the report is on someone else's case that has been opened, and keeps to it.
fn State.report_fits(self, key: ReportKey) -> Bool {
  stored = @reports.get(key) else return true
  stored.read(private_rows.read_as(stored.owner)) is some(report)
    and @cases.get(key.0) is some(case)
    and case.stage is not :draft
    and case.lead_id != key.1
    and @files.get(key.0) is some(file)
    and report.fits(file, case.briefing.citation_limit)
}

fn State.follow_ups_fit(self, key: ReportKey) -> Bool {
  stored = @reports.get(key) else return true
  stored.read(private_rows.read_as(stored.owner)) is some(report)
    and @cases.get(key.0) is some(case)
    and report.follow_ups_fit(case.briefing.scores_judgment)
}

// Whether the only change is that an open case has closed.
fn is_closing(was: Case, new_case: Case?) -> Bool {
  now = new_case else return false
  was.stage is :open and now == Case { ..was, stage: :closed, since: now.since }
}

// A case that's being added goes by its new row.
fn is_draft_of(user_id: Str, case_id: Str, before: State, after: State) -> Bool {
  case = before.cases.get(case_id) else after.cases.get(case_id) else return false
  case.lead_id == user_id and case.stage is :draft
}

// Whether the report is this user's, and on someone else's case that's open at this moment.
fn may_report(user_id: Str, now: Moment, key: ReportKey, before: State) -> Bool {
  (case_id, author_id) = key
  case = before.cases.get(case_id) else return false
  author_id == user_id
    and case.lead_id != user_id
    and case.stage is :open
    and not case.is_overdue(now)
}
