// The rule for marking, in the brief's words. Only claims use these, so a slip in marking.stet
// can't change them too. `supports` is always the links in the lead's notes.
import ../share/case_file { Card, CardId, CaseFile, FindingId }
import ../share/report { Link, Mark, Marks, Report, Verdict }

// Whether the card was cited for the finding, and really does support it.
spec fn counts(card: Card, finding: FindingId, supports: Set<Link>, cited: Set<Link>) -> Bool {
  supports.has(Link { card: card.id, finding }) and cited.has(Link { card: card.id, finding })
}

pub spec fn deserved(
  file: CaseFile,
  finding: FindingId,
  supports: Set<Link>,
  cited: Set<Link>,
) -> Verdict {
  has_two_sources = any a in file.cards {
    any b in file.cards {
      counts(a, finding, supports, cited)
        and counts(b, finding, supports, cited)
        and a.details.source != b.details.source
    }
  }

  has_a_card = any card in file.cards { counts(card, finding, supports, cited) }
  if has_two_sources { :corroborated } else if has_a_card { :one_source } else { :unsupported }
}

// Whether the mark has the verdict that it deserves, and sorts the cited cards rightly.
pub spec fn is_right_mark(
  mark: Mark,
  file: CaseFile,
  supports: Set<Link>,
  cited: Set<Link>,
) -> Bool {
  finding = mark.finding
  are_sorted = every card in file.cards {
    link = Link { card: card.id, finding }
    mark.held.has(card.id) == (cited.has(link) and supports.has(link))
      and mark.stray.has(card.id) == (cited.has(link) and not supports.has(link))
  }

  mark.verdict == deserved(file, finding, supports, cited)
    and are_sorted
    and are_in(mark.held, file)
    and are_in(mark.stray, file)
}

spec fn are_in(ids: [CardId], file: CaseFile) -> Bool {
  every id in ids {
    any card in file.cards { card.id == id }
  }
}

// Whether the mark shows a follow-up as one, and has a next step only if it is.
pub spec fn has_right_stance(mark: Mark, report: Report) -> Bool {
  if report.follow_ups.has(mark.finding) {
    mark.stance is :follow_up
      and mark.next_step == (report.next_steps.get(mark.finding)?.text else "")
  } else {
    mark.stance is :report and mark.next_step == ""
  }
}

// What one of the file's findings adds to the report's score.
pub spec fn worth(file: CaseFile, finding: FindingId, supports: Set<Link>, report: Report) -> Int {
  if not report.findings.has(finding) { return 0 }
  is_followed_up = report.follow_ups.has(finding)
  match deserved(file, finding, supports, report.citations) {
    :corroborated => if is_followed_up { 1 } else { 2 }
    :one_source => if is_followed_up { 1 } else { -1 }
    :unsupported => if is_followed_up { -1 } else { -2 }
  }
}

pub spec fn deserved_score(file: CaseFile, supports: Set<Link>, report: Report) -> Int {
  file.findings.map(it => it.id).sum(id => worth(file, id, supports, report))
}

// What it adds to the best possible score.
pub spec fn most_for(file: CaseFile, finding: FindingId, supports: Set<Link>) -> Int {
  match deserved(file, finding, supports, supports) {
    :corroborated => 2
    :one_source => 1
    :unsupported => 0
  }
}

pub spec fn best_score(file: CaseFile, supports: Set<Link>) -> Int {
  file.findings.map(it => it.id).sum(id => most_for(file, id, supports))
}

// All that `mark_report` promises, for the claims that say whose marks someone is sent.
pub spec fn are_right_marks(
  marks: Marks,
  file: CaseFile,
  supports: Set<Link>,
  report: Report,
  scores_judgment: Bool,
) -> Bool {
  opaque

  findings = file.findings.map(it => it.id)
  creditable = findings.filter(id => deserved(file, id, supports, supports) is :corroborated)
  single_sourced = findings.filter(id => deserved(file, id, supports, supports) is :one_source)
  has_right_score = if scores_judgment {
    marks.score is some(score)
      and score.earned == deserved_score(file, supports, report)
      and score.best == best_score(file, supports)
      and marks.missed == single_sourced.filter(id => not report.findings.has(id))
  } else {
    marks.score is none and marks.missed.is_empty()
  }

  marks.chosen.map(mark => mark.finding) == findings.filter(id => report.findings.has(id))
    and (every mark in marks.chosen { is_right_mark(mark, file, supports, report.citations) })
    and (every mark in marks.chosen { has_right_stance(mark, report) })
    and marks.overlooked == creditable.filter(id => not report.findings.has(id))
    and marks.possible == creditable.size
    and has_right_score
}
