// Writing a draft: its briefing, sources, cards and findings.
import calls { Edit, Seen }
import server/backend { Tx, User }
import server/private_rows { Private }
import ../share/briefing { Briefing }
import ../share/case_file {
  Card, CardDetails, CardId, CaseFile, Finding, FindingId, Source, SourceDetails, SourceId,
  Statement, Topic,
}
import ../share/report { Link }
import ./access { Work }
import ./file_edits
import ./notes { Note }
import ./state { State }

pub type Explanation = state.Explanation

// A finding as its lead writes it. Trainees only see the explanation after closing.
pub data FindingDetails {
  topic: Topic = :hours,
  statement: Statement,
  explanation: Explanation = "",
}

// All that goes when a draft, a card or a finding is deleted. A delete is refused unless the lead
// has seen it.
pub data WholeDraft { briefing: Briefing, file: CaseFile, notes: List<Note>, class: List<Text> }
pub data WholeCard { card: Card, supports: List<FindingId> }
pub data WholeFinding { finding: Finding, note: Note }

pub fn save(edit db: State, case_id: Str, draft: Work) {
  proved require db.cases.row(case_id)?.stage == :draft
  proved require db.cases.row(case_id)?.lead_id == draft.case.lead_id
  proved require if db.is_valid() { draft.is_valid() }
  claim if (old db).is_valid() { db.is_valid() }

  db.cases.put(case_id, draft.case)
  db.files.put(case_id, draft.file)
  db.notes.put(case_id, Private(draft.case.lead_id, draft.notes))
}

export mutation edit_briefing(
  user: User,
  edit db: State,
  case_id: Text,
  change: Edit<Briefing>,
) -> Briefing {
  var draft = access.own_draft(db, user, case_id)
  draft.case.briefing = change.over(draft.case.briefing)
  save(edit db, case_id, draft)
  draft.case.briefing
}

// allow(mass-assignment): the file that's sent is only compared, and never saved.
export mutation delete_draft(user: User, edit db: State, case_id: Text, seen: Seen<WholeDraft>) {
  draft = access.own_draft(db, user, case_id)
  seen.check_unchanged(WholeDraft {
    briefing: draft.case.briefing,
    file: draft.file,
    notes: notes.list(user, db, case_id),
    class: access.roster(db, user, case_id),
  })

  db.cases.remove(case_id)
  db.files.remove(case_id)
  db.notes.remove(case_id)
  db.classes.remove(case_id)
}

// ## Sources

export mutation add_source(
  user: User,
  edit db: State,
  case_id: Text,
  details: SourceDetails,
) -> SourceId {
  var draft = access.own_draft(db, user, case_id)
  id = file_edits.add_source(edit draft.file, details)
  save(edit db, case_id, draft)
  id
}

export mutation edit_source(
  user: User,
  edit db: State,
  case_id: Text,
  id: SourceId,
  change: Edit<SourceDetails>,
) -> SourceDetails {
  var draft = access.own_draft(db, user, case_id)
  details = change.over(file_edits.source(draft.file, id).details)
  file_edits.put_source(edit draft.file, Source { id, details })
  save(edit db, case_id, draft)
  details
}

export mutation delete_source(user: User, edit db: State, case_id: Text, seen: Seen<Source>) {
  var draft = access.own_draft(db, user, case_id)
  seen.check_unchanged(file_edits.source(draft.file, seen.value.id))
  file_edits.remove_source(edit draft.file, seen.value.id)
  save(edit db, case_id, draft)
}

// ## Cards

export mutation add_card(
  user: User,
  edit db: State,
  case_id: Text,
  details: CardDetails,
) -> CardId {
  var draft = access.own_draft(db, user, case_id)
  id = file_edits.add_card(edit draft.file, details)
  save(edit db, case_id, draft)
  id
}

export mutation edit_card(
  user: User,
  edit db: State,
  case_id: Text,
  id: CardId,
  change: Edit<CardDetails>,
) -> CardDetails {
  claim if succeeds and (old db).is_valid() { db.is_valid() }

  var draft = access.own_draft(db, user, case_id)
  details = change.over(file_edits.card(draft.file, id).details)
  file_edits.put_card(edit draft.file, Card { id, details })
  save(edit db, case_id, draft)
  details
}

export mutation delete_card(user: User, edit db: State, case_id: Text, seen: Seen<WholeCard>) {
  var draft = access.own_draft(db, user, case_id)
  id = seen.value.card.id
  supports = draft.file.findings
    .map(it => it.id)
    .filter(finding => draft.notes.supports.has(Link { card: id, finding }))
  seen.check_unchanged(WholeCard { card: file_edits.card(draft.file, id), supports })
  file_edits.remove_card(edit draft.file, id)
  draft.notes.supports.retain(link => link.card != id)
  save(edit db, case_id, draft)
}

// ## Findings

export mutation add_finding(
  user: User,
  edit db: State,
  edit tx: Tx,
  case_id: Text,
  details: FindingDetails,
) -> FindingId {
  var draft = access.own_draft(db, user, case_id)
  id = file_edits.add_finding(edit draft.file, edit tx, details.topic, details.statement)
  draft.notes.explanations[id] = details.explanation
  save(edit db, case_id, draft)
  id
}

export mutation edit_finding(
  user: User,
  edit db: State,
  case_id: Text,
  id: FindingId,
  change: Edit<FindingDetails>,
) -> FindingDetails {
  claim if succeeds and (old db).is_valid() { db.is_valid() }

  var draft = access.own_draft(db, user, case_id)
  Finding { topic, statement, .. } = file_edits.finding(draft.file, id)
  explanation = draft.notes.explanations.get(id) else ""
  details = change.over(FindingDetails { topic, statement, explanation })
  file_edits.put_finding(edit draft.file, Finding {
    id,
    topic: details.topic,
    statement: details.statement,
  })

  draft.notes.explanations[id] = details.explanation
  save(edit db, case_id, draft)
  details
}

// Findings that an earlier version saved have ids from the counter, which would show trainees the
// order that they were written in.
pub fn renumber_old_findings(edit draft: Work, edit tx: Tx) {
  claim if (old draft).is_valid() { draft.is_valid() }
  claim identical(draft.case, old draft.case)
  claim every finding in draft.file.findings { Int(finding.id) < 0 }

  while draft.file.findings.find_where(it => Int(it.id) >= 0) is some(at) {
    invariant if (old draft).is_valid() { draft.is_valid() }
    invariant identical(draft.case, old draft.case)

    was = draft.file.findings[at].id
    id = file_edits.renumber_finding(edit draft.file, edit tx, at)
    draft.notes.move(was, id)
  }
}

export mutation delete_finding(
  user: User,
  edit db: State,
  case_id: Text,
  seen: Seen<WholeFinding>,
) {
  var draft = access.own_draft(db, user, case_id)
  id = seen.value.finding.id
  note = notes.note_on(draft.file, draft.notes, id)
  seen.check_unchanged(WholeFinding { finding: file_edits.finding(draft.file, id), note })
  file_edits.remove_finding(edit draft.file, id)
  draft.notes.supports.retain(link => link.finding != id)
  _ = draft.notes.explanations.swap_remove(id)
  save(edit db, case_id, draft)
}
