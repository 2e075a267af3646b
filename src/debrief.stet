// The marks on a closed case. They aren't saved, since nothing that they come from can change.
import calls
import server/backend { User }
import ../share/report { Marks }
import ./access
import ./account
import ./marking
import ./marking_rule
import ./state { State }

pub data MarkedReport { key author_id: Text, author: Text, is_mine: Bool, marks: Marks }

// Whether these are the marks for that author's saved report, by that case's file and notes.
pub spec fn are_marks_for(marks: Marks, db: State, case_id: Str, author_id: Str) -> Bool {
  db.cases.row(case_id) is some(case)
    and db.files.row(case_id) is some(file)
    and db.notes_on(case_id) is some(notes)
    and db.report_at((case_id, author_id)) is some(written)
    and marking_rule.are_right_marks(
      marks, file, notes.supports, written, case.briefing.scores_judgment,
    )
}

spec fn is_right(sent: MarkedReport, db: State, user: User, case_id: Str) -> Bool {
  are_marks_for(sent.marks, db, case_id, sent.author_id)
    and sent.author == (db.names.row(sent.author_id) else "")
    and sent.is_mine == (sent.author_id == user.id)
}

// Whether the case has closed, and the user led it or took part.
spec fn is_due_marks(db: State, user: User, case_id: Str) -> Bool {
  db.cases.row(case_id) is some(case)
    and case.stage is :closed
    and (case.lead_id == user.id or db.attempts.row((case_id, user.id)) is not none)
}

// Every report, marked. It's empty until the case closes, and for anyone who had no part in it.
export query reports(user: User, db: State, case_id: Text) -> List<MarkedReport> {
  claim if succeeds {
    every sent in result { is_right(sent, db, user, case_id) }
  }

  claim if db.is_valid() and is_due_marks(db, user, case_id) { succeeds }
  claim if succeeds {
    every author_id: Text {
      result.any(sent => sent.author_id == author_id)
        == (is_due_marks(db, user, case_id) and db.attempts.row((case_id, author_id)) is not none)
    }
  }

  access.debriefed_authors(db, user, case_id).map(author_id => marked(db, user, case_id, author_id))
}

export query one_report(user: User, db: State, case_id: Text, author_id: Text) -> MarkedReport {
  claim if succeeds {
    result.author_id == author_id and is_right(result, db, user, case_id)
  }

  claim if db.is_valid() {
    succeeds
      == (is_due_marks(db, user, case_id) and db.attempts.row((case_id, author_id)) is not none)
  }

  marked(db, user, case_id, author_id)
}

fn marked(db: State, user: User, case_id: Str, author_id: Str) -> MarkedReport {
  claim if succeeds {
    result.author_id == author_id and is_right(result, db, user, case_id)
  }

  claim if db.is_valid() {
    succeeds
      == (is_due_marks(db, user, case_id) and db.attempts.row((case_id, author_id)) is not none)
  }

  marks = marks_of(db, user, case_id, author_id)
    else fail calls.not_found("Reports are only shown after closing, to those who took part.")

  MarkedReport {
    author_id,
    author: account.name_of(db, author_id),
    is_mine: author_id == user.id,
    marks,
  }
}

// Marking takes both the notes and the report, and nobody can read both until the case closes.
pub fn marks_of(db: State, user: User, case_id: Str, author_id: Str) -> Marks? {
  claim if succeeds and result is some(marks) { are_marks_for(marks, db, case_id, author_id) }

  claim if succeeds and result is not none and db.cases.row(case_id)?.lead_id != author_id {
    db.cases.row(case_id)?.stage == :closed
  }

  notes = try access.notes(db, user, case_id)
  written = try access.report_by(db, user, case_id, author_id)
  scores_judgment = access.case(db, user, case_id).briefing.scores_judgment
  marking.mark_report(access.file(db, user, case_id), notes.supports, written, scores_judgment)
}
