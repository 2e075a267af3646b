// What the invariants in rules.stet say, of all the rows at once. It's proved of a new server, of
// one that starts on saved rows, and after every change, so other proofs may rest on it.
part of state

pub spec fn State.is_valid(self) -> Bool {
  (every id: Text { @case_is_valid(id) }) and every key: ReportKey { @report_is_valid(key) }
}

spec fn State.case_is_valid(self, id: Str) -> Bool {
  case = @cases.row(id)
    else return @files.row(id) is none and @notes.row(id) is none and @classes.row(id) is none
  @files.row(id) is some(file)
    and file_edits.is_well_formed(file)
    and @notes.row(id)?.owner == case.lead_id
    and @notes_on(id) is some(notes)
    and notes.belong_to(file)
    and if @classes.row(id) is some(class) { not class.chosen.has(case.lead_id) }
}

spec fn State.report_is_valid(self, key: ReportKey) -> Bool {
  if @attempts.row(key) is none { return @reports.row(key) is none }
  @reports.row(key)?.owner == key.1
    and @report_at(key) is some(report)
    and @cases.row(key.0) is some(case)
    and case.stage is not :draft
    and case.lead_id != key.1
    and @files.row(key.0) is some(file)
    and report.keeps_to(file, case.briefing.citation_limit)
    and report.has_sound_follow_ups(case.briefing.scores_judgment)
}

pub proof fn new_state_is_valid() { claim State {}.is_valid() }

// What's inside the private rows. Only claims can call these, so they don't let any code look.

pub spec fn State.notes_on(self, id: Str) -> Notes? {
  stored = try @notes.row(id)
  stored.read(private_rows.read_as(stored.owner))
}

pub spec fn State.report_at(self, key: ReportKey) -> Report? {
  stored = try @reports.row(key)
  stored.read(private_rows.read_as(stored.owner))
}
