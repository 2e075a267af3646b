// The lead's notes on which cards support which findings.
import server/backend { User }
import ../share/case_file { CardId, CaseFile, FindingId }
import ../share/report { Link, Verdict }
import ./access
import ./authoring { Explanation }
import ./file_edits
import ./marking
import ./marking_rule
import ./state { Notes, State }

// `verdict` is what the finding would get if all of its `cards` were cited.
pub data Note {
  key finding: FindingId,
  cards: List<CardId>,
  verdict: Verdict,
  explanation: Explanation,
}

spec fn is_right_note(note: Note, file: CaseFile, notes: Notes) -> Bool {
  note.explanation == (notes.explanations.get(note.finding) else "")
    and note.verdict == marking_rule.deserved(file, note.finding, notes.supports, notes.supports)
    and every card: CardId {
      note.cards.has(card)
        == (file.card(card) is not none
          and notes.supports.has(Link { card, finding: note.finding }))
    }
}

// There's a note for each finding, or none at all while they're hidden from this user.
export query list(user: User, db: State, case_id: Text) -> List<Note> {
  claim if succeeds and not result.is_empty() {
    db.files.row(case_id) is some(file)
      and db.notes_on(case_id) is some(notes)
      and result.map(note => note.finding) == file.findings.map(it => it.id)
      and every note in result { is_right_note(note, file, notes) }
  }

  // Her notes reach the lead at any stage, and those who took part once it has closed.
  claim if db.is_valid()
      and db.cases.row(case_id) is some(case)
      and db.files.row(case_id) is some(file)
      and (case.lead_id == user.id
        or (case.stage is :closed and db.attempts.row((case_id, user.id)) is not none)) {
    succeeds and result.size == file.findings.size
  }

  notes = access.notes(db, user, case_id) else return []
  file = access.file(db, user, case_id)
  file.findings.map(finding => note_on(file, notes, finding.id))
}

pub fn note_on(file: CaseFile, notes: Notes, finding: FindingId) -> Note {
  claim result.finding == finding and is_right_note(result, file, notes)

  best = marking.best_mark(file, finding, notes.supports)
  explanation = notes.explanations.get(finding) else ""
  Note { finding, cards: best.held, verdict: best.verdict, explanation }
}

export mutation set_support(user: User, edit db: State, case_id: Text, link: Link, supports: Bool) {
  claim if succeeds {
    (old db).notes_on(case_id) is some(was)
      and db.notes_on(case_id) is some(saved)
      and identical(saved.explanations, was.explanations)
      and every other: Link {
        saved.supports.has(other) == if other == link { supports } else { was.supports.has(other) }
      }
  }

  var draft = access.own_draft(db, user, case_id)
  file_edits.check_link(draft.file, link)
  if supports { draft.notes.supports.add(link) } else { draft.notes.supports.swap_remove(link) }
  authoring.save(edit db, case_id, draft)
}
