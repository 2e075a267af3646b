// How a report is marked against the lead's notes. `supports` is always those notes' links.
import ../share/case_file { Card, CardId, CaseFile, FindingId }
import ../share/report { Link, Mark, Marks, points, Report, Score, Verdict }

// ## The rule, in the brief's words
// Only claims use these, so a slip in the code below can't change them too.

// Whether the card was cited for the finding, and really does support it.
spec fn counts(card: Card, finding: FindingId, supports: Set<Link>, cited: Set<Link>) -> Bool {
  supports.has(Link { card: card.id, finding }) and cited.has(Link { card: card.id, finding })
}

pub spec fn deserved(
  file: CaseFile,
  finding: FindingId,
  supports: Set<Link>,
  cited: Set<Link>,
) -> Verdict {
  has_two_sources = any a in file.cards {
    any b in file.cards {
      counts(a, finding, supports, cited)
        and counts(b, finding, supports, cited)
        and a.details.source != b.details.source
    }
  }

  has_a_card = any card in file.cards { counts(card, finding, supports, cited) }
  if has_two_sources { :corroborated } else if has_a_card { :one_source } else { :unsupported }
}

// Whether the mark has the verdict that it deserves, and sorts the cited cards rightly.
pub spec fn is_right_mark(
  mark: Mark,
  file: CaseFile,
  supports: Set<Link>,
  cited: Set<Link>,
) -> Bool {
  finding = mark.finding
  are_sorted = every card in file.cards {
    link = Link { card: card.id, finding }
    mark.held.has(card.id) == (cited.has(link) and supports.has(link))
      and mark.stray.has(card.id) == (cited.has(link) and not supports.has(link))
  }

  mark.verdict == deserved(file, finding, supports, cited)
    and are_sorted
    and are_in(mark.held, file)
    and are_in(mark.stray, file)
}

spec fn are_in(ids: [CardId], file: CaseFile) -> Bool {
  every id in ids {
    any card in file.cards { card.id == id }
  }
}

// Whether the mark shows a follow-up as one, and has a next step only if it is.
spec fn has_right_stance(mark: Mark, report: Report) -> Bool {
  if report.follow_ups.has(mark.finding) {
    mark.stance is :follow_up
      and mark.next_step == (report.next_steps.get(mark.finding)?.text else "")
  } else {
    mark.stance is :report and mark.next_step == ""
  }
}

// What one of the file's findings adds to the report's score.
spec fn worth(file: CaseFile, finding: FindingId, supports: Set<Link>, report: Report) -> Int {
  if not report.findings.has(finding) { return 0 }
  is_followed_up = report.follow_ups.has(finding)
  match deserved(file, finding, supports, report.citations) {
    :corroborated => if is_followed_up { 1 } else { 2 }
    :one_source => if is_followed_up { 1 } else { -1 }
    :unsupported => if is_followed_up { -1 } else { -2 }
  }
}

spec fn deserved_score(file: CaseFile, supports: Set<Link>, report: Report) -> Int {
  file.findings.map(it => it.id).sum(id => worth(file, id, supports, report))
}

spec fn best_score(file: CaseFile, supports: Set<Link>) -> Int {
  findings = file.findings.map(it => it.id)
  2 * findings.count(id => deserved(file, id, supports, supports) is :corroborated)
    + findings.count(id => deserved(file, id, supports, supports) is :one_source)
}

// All that `mark_report` promises, for the claims that say whose marks someone is sent.
pub spec fn are_right_marks(
  marks: Marks,
  file: CaseFile,
  supports: Set<Link>,
  report: Report,
  scores_judgment: Bool,
) -> Bool {
  opaque

  findings = file.findings.map(it => it.id)
  creditable = findings.filter(id => deserved(file, id, supports, supports) is :corroborated)
  single_sourced = findings.filter(id => deserved(file, id, supports, supports) is :one_source)
  is_scored_rightly = if scores_judgment {
    marks.score is some(score)
      and score.earned == deserved_score(file, supports, report)
      and score.best == best_score(file, supports)
      and marks.missed == single_sourced.filter(id => not report.findings.has(id))
  } else {
    marks.score is none and marks.missed.is_empty()
  }

  marks.chosen.map(mark => mark.finding) == findings.filter(id => report.findings.has(id))
    and (every mark in marks.chosen { is_right_mark(mark, file, supports, report.citations) })
    and (every mark in marks.chosen { has_right_stance(mark, report) })
    and marks.overlooked == creditable.filter(id => not report.findings.has(id))
    and marks.possible == creditable.size
    and is_scored_rightly
}

// ## Marking

// The verdict on a finding that these cards support.
fn verdict_from(cards: [Card]) -> Verdict {
  claim (result is :unsupported) == cards.is_empty()
  claim (result is :corroborated) == any a in cards {
    any b in cards { a.details.source != b.details.source }
  }

  first = cards.first() else return :unsupported
  if cards.all(card => card.details.source == first.details.source) {
    :one_source
  } else {
    :corroborated
  }
}

fn mark_finding(file: CaseFile, finding: FindingId, supports: Set<Link>, cited: Set<Link>) -> Mark {
  claim result.finding == finding and is_right_mark(result, file, supports, cited)

  // No card is listed twice.
  claim result.held.size + result.stray.size
    == file.cards.count(card => cited.has(Link { card: card.id, finding }))

  cards = file.cards.filter(card => cited.has(Link { card: card.id, finding }))
  held = cards.filter(card => supports.has(Link { card: card.id, finding }))
  stray = cards.filter(card => not supports.has(Link { card: card.id, finding }))
  Mark { finding, verdict: verdict_from(held), held: ids_of(held), stray: ids_of(stray) }
}

fn ids_of(cards: [Card]) -> List<CardId> {
  claim result.size == cards.size
  claim every id: CardId {
    result.has(id) == any card in cards { card.id == id }
  }

  cards.map(it => it.id)
}

// The mark of someone who cites every card that supports the finding.
pub fn best_mark(file: CaseFile, finding: FindingId, supports: Set<Link>) -> Mark {
  claim result.finding == finding and is_right_mark(result, file, supports, supports)

  mark_finding(file, finding, supports, supports)
}

// The findings that the whole file corroborates, which are those that can earn credit.
pub fn well_supported(file: CaseFile, supports: Set<Link>) -> List<FindingId> {
  claim result == file.findings
    .map(it => it.id)
    .filter(id => deserved(file, id, supports, supports) is :corroborated)

  file.findings
    .map(it => it.id)
    .filter(id => best_mark(file, id, supports).verdict is :corroborated)
}

// The findings that the whole file has just one source for, which are those to follow up.
fn single_sourced(file: CaseFile, supports: Set<Link>) -> List<FindingId> {
  claim result == file.findings
    .map(it => it.id)
    .filter(id => deserved(file, id, supports, supports) is :one_source)

  file.findings.map(it => it.id).filter(id => best_mark(file, id, supports).verdict is :one_source)
}

fn mark_chosen(file: CaseFile, finding: FindingId, supports: Set<Link>, report: Report) -> Mark {
  claim result.finding == finding and is_right_mark(result, file, supports, report.citations)
  claim has_right_stance(result, report)

  stance = report.stance_on(finding)
  next_step: Text = if stance is :follow_up { report.next_step_for(finding).text } else { "" }
  Mark { ..mark_finding(file, finding, supports, report.citations), stance, next_step }
}

pub fn mark_report(
  file: CaseFile,
  supports: Set<Link>,
  report: Report,
  scores_judgment: Bool,
) -> Marks {
  spec findings = file.findings.map(it => it.id)
  claim are_right_marks(result, file, supports, report, scores_judgment)

  // Each chosen finding is marked once, and gets the verdict that it deserves.
  claim result.chosen.map(mark => mark.finding) == findings.filter(id => report.findings.has(id))
  claim every mark in result.chosen {
    mark.verdict == deserved(file, mark.finding, supports, report.citations)
  }

  // The overlooked findings are just the well-supported ones that weren't chosen.
  claim every id: FindingId {
    result.overlooked.has(id)
      == (findings.has(id)
        and not report.findings.has(id)
        and deserved(file, id, supports, supports) is :corroborated)
  }

  claim result.possible
    == findings.count(id => deserved(file, id, supports, supports) is :corroborated)

  // Nobody earns credit for something that the file can't back up, or is told that they overlooked
  // what they reported.
  claim every mark in result.chosen {
    if mark.verdict is :corroborated {
      deserved(file, mark.finding, supports, supports) is :corroborated
    }
  }

  claim every mark in result.chosen { not result.overlooked.has(mark.finding) }

  chosen = file.findings.map(it => it.id).filter(id => report.findings.has(id))
  creditable = well_supported(file, supports)
  marks = Marks {
    chosen: chosen.map(id => mark_chosen(file, id, supports, report)),
    overlooked: creditable.filter(id => not report.findings.has(id)),
    possible: creditable.size,
  }

  if not scores_judgment { return marks }
  to_follow_up = single_sourced(file, supports)
  score = Score {
    earned: marks.chosen.sum(mark => points(mark.verdict, mark.stance)),
    best: 2 * creditable.size + to_follow_up.size,
  }

  Marks { ..marks, score, missed: to_follow_up.filter(id => not report.findings.has(id)) }
}

// ## What a trainee can count on

// However many cards are cited from one source, they never earn credit.
pub proof fn one_source_is_never_enough(
  file: CaseFile,
  finding: FindingId,
  supports: Set<Link>,
  cited: Set<Link>,
  source: case_file.SourceId,
) {
  require every card in file.cards {
    if cited.has(Link { card: card.id, finding }) { card.details.source == source }
  }

  claim mark_finding(file, finding, supports, cited).verdict is not :corroborated
}

// Citing more cards never loses a credit.
pub proof fn citing_more_is_safe(
  file: CaseFile,
  finding: FindingId,
  supports: Set<Link>,
  fewer: Set<Link>,
  more: Set<Link>,
) {
  require every link: Link {
    if fewer.has(link) { more.has(link) }
  }

  claim if mark_finding(file, finding, supports, fewer).verdict is :corroborated {
    mark_finding(file, finding, supports, more).verdict is :corroborated
  }
}
