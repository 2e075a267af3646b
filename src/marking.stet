// How a report is marked against the lead's notes. `supports` is always those notes' links. The
// claims here say that this follows marking_rule.stet.
import ../share/case_file { Card, CardId, CaseFile, FindingId }
import ../share/report { Link, Mark, Marks, points, Report, Score, Verdict }
import ./marking_rule {
  are_right_marks, best_score, deserved, deserved_score, has_right_stance, is_right_mark, most_for,
  worth,
}

// The verdict on a finding that these cards support.
fn verdict_from(cards: [Card]) -> Verdict {
  claim (result is :unsupported) == cards.is_empty()
  claim (result is :corroborated) == any a in cards {
    any b in cards { a.details.source != b.details.source }
  }

  first = cards.first() else return :unsupported
  if cards.all(card => card.details.source == first.details.source) {
    :one_source
  } else {
    :corroborated
  }
}

pub fn mark_finding(
  file: CaseFile,
  finding: FindingId,
  supports: Set<Link>,
  cited: Set<Link>,
) -> Mark {
  claim result.finding == finding and is_right_mark(result, file, supports, cited)

  // No card is listed twice.
  claim result.held.size + result.stray.size
    == file.cards.count(card => cited.has(Link { card: card.id, finding }))

  cards = file.cards.filter(card => cited.has(Link { card: card.id, finding }))
  held = cards.filter(card => supports.has(Link { card: card.id, finding }))
  stray = cards.filter(card => not supports.has(Link { card: card.id, finding }))
  Mark { finding, verdict: verdict_from(held), held: ids_of(held), stray: ids_of(stray) }
}

// The same verdict alone. It lists no cards, which makes it much quicker, so use it wherever they
// aren't wanted.
pub fn quick_verdict(
  file: CaseFile,
  finding: FindingId,
  supports: Set<Link>,
  cited: Set<Link>,
) -> Verdict {
  claim result == deserved(file, finding, supports, cited)

  first = file.cards.first_where(card => holds_up(card, finding, supports, cited))
    else return :unsupported
  has_second = file.cards.any(
    card => card.details.source != first.details.source and holds_up(card, finding, supports, cited)
  )
  if has_second { :corroborated } else { :one_source }
}

fn holds_up(card: Card, finding: FindingId, supports: Set<Link>, cited: Set<Link>) -> Bool {
  link = Link { card: card.id, finding }
  cited.has(link) and supports.has(link)
}

fn ids_of(cards: [Card]) -> List<CardId> {
  claim result.size == cards.size
  claim every id: CardId {
    result.has(id) == any card in cards { card.id == id }
  }

  cards.map(it => it.id)
}

// The mark of someone who cites every card that supports the finding.
pub fn best_mark(file: CaseFile, finding: FindingId, supports: Set<Link>) -> Mark {
  claim result.finding == finding and is_right_mark(result, file, supports, supports)

  mark_finding(file, finding, supports, supports)
}

// The findings that get this verdict from someone who cites every card that supports them.
fn at_best(verdict: Verdict, file: CaseFile, supports: Set<Link>) -> List<FindingId> {
  claim result == file.findings
    .map(it => it.id)
    .filter(id => deserved(file, id, supports, supports) == verdict)

  file.findings
    .map(it => it.id)
    .filter(id => quick_verdict(file, id, supports, supports) == verdict)
}

// The findings that can earn credit.
pub fn well_supported(file: CaseFile, supports: Set<Link>) -> List<FindingId> {
  at_best(:corroborated, file, supports)
}

fn mark_chosen(file: CaseFile, finding: FindingId, supports: Set<Link>, report: Report) -> Mark {
  claim result.finding == finding and is_right_mark(result, file, supports, report.citations)
  claim has_right_stance(result, report)

  stance = report.stance_on(finding)
  next_step: Text = if stance is :follow_up { report.next_step_for(finding).text } else { "" }
  Mark { ..mark_finding(file, finding, supports, report.citations), stance, next_step }
}

fn points_for(file: CaseFile, finding: FindingId, supports: Set<Link>, report: Report) -> Int {
  claim result == worth(file, finding, supports, report)

  if not report.findings.has(finding) { return 0 }
  points(quick_verdict(file, finding, supports, report.citations), report.stance_on(finding))
}

// The best of reporting it, following it up and leaving it out, with all of its cards cited.
fn best_points(file: CaseFile, finding: FindingId, supports: Set<Link>) -> Int {
  claim result == most_for(file, finding, supports)

  verdict = quick_verdict(file, finding, supports, supports)
  max(0, max(points(verdict, :report), points(verdict, :follow_up)))
}

pub fn score_report(file: CaseFile, supports: Set<Link>, report: Report) -> Score {
  claim result.earned == deserved_score(file, supports, report)
  claim result.best == best_score(file, supports)

  findings = file.findings.map(it => it.id)
  Score {
    earned: findings.sum(id => points_for(file, id, supports, report)),
    best: findings.sum(id => best_points(file, id, supports)),
  }
}

pub fn mark_report(
  file: CaseFile,
  supports: Set<Link>,
  report: Report,
  scores_judgment: Bool,
) -> Marks {
  claim are_right_marks(result, file, supports, report, scores_judgment)

  // Nobody earns credit for something that the file can't back up, or is told that they overlooked
  // what they reported.
  claim every mark in result.chosen {
    if mark.verdict is :corroborated {
      deserved(file, mark.finding, supports, supports) is :corroborated
    }
  }

  claim every mark in result.chosen { not result.overlooked.has(mark.finding) }

  chosen = file.findings.map(it => it.id).filter(id => report.findings.has(id))
  creditable = well_supported(file, supports)
  to_follow_up: List<FindingId> = if scores_judgment {
    at_best(:one_source, file, supports)
  } else {
    []
  }

  Marks {
    chosen: chosen.map(id => mark_chosen(file, id, supports, report)),
    overlooked: creditable.filter(id => not report.findings.has(id)),
    possible: creditable.size,
    score: if scores_judgment { score_report(file, supports, report) } else { none },
    missed: to_follow_up.filter(id => not report.findings.has(id)),
  }
}
