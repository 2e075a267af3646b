// The marks on a closed case. They aren't saved, since nothing that they come from can change.
import calls
import server/backend { User }
import ../share/report { Marks }
import ./access
import ./account
import ./marking
import ./state { State }

pub data MarkedReport { key author_id: Text, author: Text, is_mine: Bool, marks: Marks }

// Every report, marked. It's empty until the case closes, and for anyone who had no part in it.
export query reports(user: User, db: State, case_id: Text) -> List<MarkedReport> {
  access.debriefed_authors(db, user, case_id).map(author_id => marked(db, user, case_id, author_id))
}

export query one_report(user: User, db: State, case_id: Text, author_id: Text) -> MarkedReport {
  marked(db, user, case_id, author_id)
}

fn marked(db: State, user: User, case_id: Str, author_id: Str) -> MarkedReport {
  marks = marks_of(db, user, case_id, author_id)
    else fail calls.not_found("Reports are only shown after closing, to those who took part.")

  MarkedReport {
    author_id,
    author: account.name_of(db, author_id),
    is_mine: author_id == user.id,
    marks,
  }
}

// Marking takes both the notes and the report, and nobody can read both until the case closes.
pub fn marks_of(db: State, user: User, case_id: Str, author_id: Str) -> Marks? {
  claim if succeeds and result is not none and db.cases.row(case_id)?.lead_id != author_id {
    db.cases.row(case_id)?.stage == :closed
  }

  notes = try access.notes(db, user, case_id)
  written = try access.report_by(db, user, case_id, author_id)
  marking.mark_report(access.file(db, user, case_id), notes.supports, written)
}
