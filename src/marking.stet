// How a report is marked against the lead's notes. `supports` is always those notes' links.
import ../share/case_file { Card, CardId, CaseFile, FindingId }
import ../share/report { Link, Mark, Marks, points, Report, Score, Verdict }

// ## The rule, in the brief's words
// Only claims use these, so a slip in the code below can't change them too.

// Whether the card was cited for the finding, and really does support it.
spec fn counts(card: Card, finding: FindingId, supports: Set<Link>, cited: Set<Link>) -> Bool {
  supports.has(Link { card: card.id, finding }) and cited.has(Link { card: card.id, finding })
}

pub spec fn deserved(
  file: CaseFile,
  finding: FindingId,
  supports: Set<Link>,
  cited: Set<Link>,
) -> Verdict {
  has_two_sources = any a in file.cards {
    any b in file.cards {
      counts(a, finding, supports, cited)
        and counts(b, finding, supports, cited)
        and a.details.source != b.details.source
    }
  }

  has_a_card = any card in file.cards { counts(card, finding, supports, cited) }
  if has_two_sources { :corroborated } else if has_a_card { :one_source } else { :unsupported }
}

// Whether the mark has the verdict that it deserves, and sorts the cited cards rightly.
pub spec fn is_right_mark(
  mark: Mark,
  file: CaseFile,
  supports: Set<Link>,
  cited: Set<Link>,
) -> Bool {
  finding = mark.finding
  are_sorted = every card in file.cards {
    link = Link { card: card.id, finding }
    mark.held.has(card.id) == (cited.has(link) and supports.has(link))
      and mark.stray.has(card.id) == (cited.has(link) and not supports.has(link))
  }

  mark.verdict == deserved(file, finding, supports, cited)
    and are_sorted
    and are_in(mark.held, file)
    and are_in(mark.stray, file)
}

spec fn are_in(ids: [CardId], file: CaseFile) -> Bool {
  every id in ids {
    any card in file.cards { card.id == id }
  }
}

// Whether the mark shows a follow-up as one, and has a next step only if it is.
spec fn has_right_stance(mark: Mark, report: Report) -> Bool {
  if report.follow_ups.has(mark.finding) {
    mark.stance is :follow_up
      and mark.next_step == (report.next_steps.get(mark.finding)?.text else "")
  } else {
    mark.stance is :report and mark.next_step == ""
  }
}

// What one of the file's findings adds to the report's score.
spec fn worth(file: CaseFile, finding: FindingId, supports: Set<Link>, report: Report) -> Int {
  if not report.findings.has(finding) { return 0 }
  is_followed_up = report.follow_ups.has(finding)
  match deserved(file, finding, supports, report.citations) {
    :corroborated => if is_followed_up { 1 } else { 2 }
    :one_source => if is_followed_up { 1 } else { -1 }
    :unsupported => if is_followed_up { -1 } else { -2 }
  }
}

spec fn deserved_score(file: CaseFile, supports: Set<Link>, report: Report) -> Int {
  file.findings.map(it => it.id).sum(id => worth(file, id, supports, report))
}

// What it adds to the best possible score.
spec fn most_for(file: CaseFile, finding: FindingId, supports: Set<Link>) -> Int {
  match deserved(file, finding, supports, supports) {
    :corroborated => 2
    :one_source => 1
    :unsupported => 0
  }
}

spec fn best_score(file: CaseFile, supports: Set<Link>) -> Int {
  file.findings.map(it => it.id).sum(id => most_for(file, id, supports))
}

// All that `mark_report` promises, for the claims that say whose marks someone is sent.
pub spec fn are_right_marks(
  marks: Marks,
  file: CaseFile,
  supports: Set<Link>,
  report: Report,
  scores_judgment: Bool,
) -> Bool {
  opaque

  findings = file.findings.map(it => it.id)
  creditable = findings.filter(id => deserved(file, id, supports, supports) is :corroborated)
  single_sourced = findings.filter(id => deserved(file, id, supports, supports) is :one_source)
  is_scored_rightly = if scores_judgment {
    marks.score is some(score)
      and score.earned == deserved_score(file, supports, report)
      and score.best == best_score(file, supports)
      and marks.missed == single_sourced.filter(id => not report.findings.has(id))
  } else {
    marks.score is none and marks.missed.is_empty()
  }

  marks.chosen.map(mark => mark.finding) == findings.filter(id => report.findings.has(id))
    and (every mark in marks.chosen { is_right_mark(mark, file, supports, report.citations) })
    and (every mark in marks.chosen { has_right_stance(mark, report) })
    and marks.overlooked == creditable.filter(id => not report.findings.has(id))
    and marks.possible == creditable.size
    and is_scored_rightly
}

// ## Marking

// The verdict on a finding that these cards support.
fn verdict_from(cards: [Card]) -> Verdict {
  claim (result is :unsupported) == cards.is_empty()
  claim (result is :corroborated) == any a in cards {
    any b in cards { a.details.source != b.details.source }
  }

  first = cards.first() else return :unsupported
  if cards.all(card => card.details.source == first.details.source) {
    :one_source
  } else {
    :corroborated
  }
}

fn mark_finding(file: CaseFile, finding: FindingId, supports: Set<Link>, cited: Set<Link>) -> Mark {
  claim result.finding == finding and is_right_mark(result, file, supports, cited)

  // No card is listed twice.
  claim result.held.size + result.stray.size
    == file.cards.count(card => cited.has(Link { card: card.id, finding }))

  cards = file.cards.filter(card => cited.has(Link { card: card.id, finding }))
  held = cards.filter(card => supports.has(Link { card: card.id, finding }))
  stray = cards.filter(card => not supports.has(Link { card: card.id, finding }))
  Mark { finding, verdict: verdict_from(held), held: ids_of(held), stray: ids_of(stray) }
}

// The same verdict alone, which is much quicker, since it lists no cards.
fn quick_verdict(
  file: CaseFile,
  finding: FindingId,
  supports: Set<Link>,
  cited: Set<Link>,
) -> Verdict {
  claim result == deserved(file, finding, supports, cited)

  first = file.cards.first_where(card => holds_up(card, finding, supports, cited))
    else return :unsupported
  has_second = file.cards.any(
    card => card.details.source != first.details.source and holds_up(card, finding, supports, cited)
  )
  if has_second { :corroborated } else { :one_source }
}

fn holds_up(card: Card, finding: FindingId, supports: Set<Link>, cited: Set<Link>) -> Bool {
  link = Link { card: card.id, finding }
  cited.has(link) and supports.has(link)
}

fn ids_of(cards: [Card]) -> List<CardId> {
  claim result.size == cards.size
  claim every id: CardId {
    result.has(id) == any card in cards { card.id == id }
  }

  cards.map(it => it.id)
}

// The mark of someone who cites every card that supports the finding.
pub fn best_mark(file: CaseFile, finding: FindingId, supports: Set<Link>) -> Mark {
  claim result.finding == finding and is_right_mark(result, file, supports, supports)

  mark_finding(file, finding, supports, supports)
}

// The findings that the whole file corroborates, which are those that can earn credit.
pub fn well_supported(file: CaseFile, supports: Set<Link>) -> List<FindingId> {
  claim result == file.findings
    .map(it => it.id)
    .filter(id => deserved(file, id, supports, supports) is :corroborated)

  file.findings
    .map(it => it.id)
    .filter(id => quick_verdict(file, id, supports, supports) is :corroborated)
}

// The findings that the whole file has just one source for, which are those to follow up.
fn single_sourced(file: CaseFile, supports: Set<Link>) -> List<FindingId> {
  claim result == file.findings
    .map(it => it.id)
    .filter(id => deserved(file, id, supports, supports) is :one_source)

  file.findings.map(it => it.id).filter(id => best_mark(file, id, supports).verdict is :one_source)
}

fn mark_chosen(file: CaseFile, finding: FindingId, supports: Set<Link>, report: Report) -> Mark {
  claim result.finding == finding and is_right_mark(result, file, supports, report.citations)
  claim has_right_stance(result, report)

  stance = report.stance_on(finding)
  next_step: Text = if stance is :follow_up { report.next_step_for(finding).text } else { "" }
  Mark { ..mark_finding(file, finding, supports, report.citations), stance, next_step }
}

fn points_for(file: CaseFile, finding: FindingId, supports: Set<Link>, report: Report) -> Int {
  claim result == worth(file, finding, supports, report)

  if not report.findings.has(finding) { return 0 }
  points(quick_verdict(file, finding, supports, report.citations), report.stance_on(finding))
}

// The best of reporting it, following it up and leaving it out, with all of its cards cited.
fn best_points(file: CaseFile, finding: FindingId, supports: Set<Link>) -> Int {
  claim result == most_for(file, finding, supports)

  verdict = quick_verdict(file, finding, supports, supports)
  max(0, max(points(verdict, :report), points(verdict, :follow_up)))
}

fn score_report(file: CaseFile, supports: Set<Link>, report: Report) -> Score {
  claim result.earned == deserved_score(file, supports, report)
  claim result.best == best_score(file, supports)

  findings = file.findings.map(it => it.id)
  Score {
    earned: findings.sum(id => points_for(file, id, supports, report)),
    best: findings.sum(id => best_points(file, id, supports)),
  }
}

pub fn mark_report(
  file: CaseFile,
  supports: Set<Link>,
  report: Report,
  scores_judgment: Bool,
) -> Marks {
  spec findings = file.findings.map(it => it.id)
  claim are_right_marks(result, file, supports, report, scores_judgment)

  claim if scores_judgment {
    result.score is some(score)
      and score.earned == deserved_score(file, supports, report)
      and score.best == best_score(file, supports)
  }

  // Each chosen finding is marked once, and gets the verdict that it deserves.
  claim result.chosen.map(mark => mark.finding) == findings.filter(id => report.findings.has(id))
  claim every mark in result.chosen {
    mark.verdict == deserved(file, mark.finding, supports, report.citations)
  }

  claim every mark in result.chosen { has_right_stance(mark, report) }

  // The overlooked findings are just the well-supported ones that weren't chosen.
  claim every id: FindingId {
    result.overlooked.has(id)
      == (findings.has(id)
        and not report.findings.has(id)
        and deserved(file, id, supports, supports) is :corroborated)
  }

  claim result.possible
    == findings.count(id => deserved(file, id, supports, supports) is :corroborated)

  // Nobody earns credit for something that the file can't back up, or is told that they overlooked
  // what they reported.
  claim every mark in result.chosen {
    if mark.verdict is :corroborated {
      deserved(file, mark.finding, supports, supports) is :corroborated
    }
  }

  claim every mark in result.chosen { not result.overlooked.has(mark.finding) }

  chosen = file.findings.map(it => it.id).filter(id => report.findings.has(id))
  creditable = well_supported(file, supports)
  to_follow_up: List<FindingId> = if scores_judgment { single_sourced(file, supports) } else { [] }
  Marks {
    chosen: chosen.map(id => mark_chosen(file, id, supports, report)),
    overlooked: creditable.filter(id => not report.findings.has(id)),
    possible: creditable.size,
    score: if scores_judgment { score_report(file, supports, report) } else { none },
    missed: to_follow_up.filter(id => not report.findings.has(id)),
  }
}

// The part of a report's marks that goes into its author's totals.
pub data Figures { credits: Int, possible: Int, score: Score? }

pub fn figures_for(
  file: CaseFile,
  supports: Set<Link>,
  report: Report,
  scores_judgment: Bool,
) -> Figures {
  spec marks = mark_report(file, supports, report, scores_judgment)
  claim result.credits == marks.credits() and result.possible == marks.possible
  claim result.score == marks.score
  claim 0 <= result.credits <= result.possible
  claim if result.score is some(score) { score.earned <= score.best }

  proof nothing_beats_the_best(file, supports, report)
  proof follow_ups_earn_no_credit(file, supports, report, scores_judgment)
  credits = file.findings.map(it => it.id).count(id => {
    report.findings.has(id)
      and report.stance_on(id) is :report
      and quick_verdict(file, id, supports, report.citations) is :corroborated
  })

  Figures {
    credits,
    possible: well_supported(file, supports).size,
    score: if scores_judgment { score_report(file, supports, report) } else { none },
  }
}

// ## What a trainee can count on

// However many cards are cited from one source, they never earn credit.
pub proof fn one_source_is_never_enough(
  file: CaseFile,
  finding: FindingId,
  supports: Set<Link>,
  cited: Set<Link>,
  source: case_file.SourceId,
) {
  require every card in file.cards {
    if cited.has(Link { card: card.id, finding }) { card.details.source == source }
  }

  claim mark_finding(file, finding, supports, cited).verdict is not :corroborated
}

// Citing more cards never loses a credit.
pub proof fn citing_more_is_safe(
  file: CaseFile,
  finding: FindingId,
  supports: Set<Link>,
  fewer: Set<Link>,
  more: Set<Link>,
) {
  require every link: Link {
    if fewer.has(link) { more.has(link) }
  }

  claim if mark_finding(file, finding, supports, fewer).verdict is :corroborated {
    mark_finding(file, finding, supports, more).verdict is :corroborated
  }
}

// ## What a score can be counted on for
// These don't look at the table of points, so they'd notice a change to it that did harm.

spec fn score_of(file: CaseFile, supports: Set<Link>, report: Report) -> Int {
  mark_report(file, supports, report, true).score?.earned else 0
}

// Whether the two reports do the same with every finding but this one.
spec fn differ_only_in(finding: FindingId, a: Report, b: Report) -> Bool {
  (every id: FindingId {
    id == finding
      or (a.findings.has(id) == b.findings.has(id) and a.follow_ups.has(id) == b.follow_ups.has(id))
  })
    and every link: Link {
      link.finding == finding or a.citations.has(link) == b.citations.has(link)
    }
}

// Reporting a finding without corroborating it scores less than following it up with the same
// cards, and less than leaving it out.
pub proof fn accusing_never_pays(
  file: CaseFile,
  finding: FindingId,
  supports: Set<Link>,
  accusing: Report,
  careful: Report,
) {
  require file.finding(finding) is not none
  require accusing.findings.has(finding) and not accusing.follow_ups.has(finding)
  require deserved(file, finding, supports, accusing.citations) is not :corroborated
  require differ_only_in(finding, accusing, careful)
  require not careful.findings.has(finding)
    or (careful.follow_ups.has(finding) and identical(careful.citations, accusing.citations))

  claim score_of(file, supports, accusing) < score_of(file, supports, careful)

  findings = file.findings.map(it => it.id)

  // Every other finding gets the same verdict in both, so this one decides.
  prove every id in findings {
    if id != finding {
      deserved(file, id, supports, accusing.citations)
        == deserved(file, id, supports, careful.citations)
    }
  }

  sum_lt(
    findings,
    finding,
    id => worth(file, id, supports, accusing),
    id => worth(file, id, supports, careful),
  )
}

proof fn sum_lt(
  ids: [FindingId],
  lower: FindingId,
  f: fn(FindingId) -> Int,
  g: fn(FindingId) -> Int,
) {
  require ids.has(lower) and f(lower) < g(lower)
  require every id in ids { f(id) <= g(id) }
  claim ids.sum(f) < ids.sum(g)
}

// There's a credit for each finding that's reported and corroborated, and so none for a follow-up.
pub proof fn follow_ups_earn_no_credit(
  file: CaseFile,
  supports: Set<Link>,
  report: Report,
  scores_judgment: Bool,
) {
  claim mark_report(file, supports, report, scores_judgment).credits()
    == file.findings.map(it => it.id).count(id => {
      report.findings.has(id)
        and not report.follow_ups.has(id)
        and deserved(file, id, supports, report.citations) is :corroborated
    })

  marks = mark_report(file, supports, report, scores_judgment)
  prove marks.credits() == marks.chosen.count(mark => {
    not report.follow_ups.has(mark.finding)
      and deserved(file, mark.finding, supports, report.citations) is :corroborated
  })

  prove marks.credits() == marks.chosen.map(mark => mark.finding).count(id => {
    not report.follow_ups.has(id)
      and deserved(file, id, supports, report.citations) is :corroborated
  })
}

pub proof fn nothing_beats_the_best(file: CaseFile, supports: Set<Link>, report: Report) {
  claim mark_report(file, supports, report, true).score is some(score)
    and score.earned <= score.best

  findings = file.findings.map(it => it.id)
  sum_le(findings, id => worth(file, id, supports, report), id => most_for(file, id, supports))
}

// Nothing runs this. It shows that the best score can be reached, with just the two cards for each
// finding that the lowest limit allows.
pub fn perfect_report(file: CaseFile, supports: Set<Link>) -> Report {
  claim result.keeps_to(file, 2) and result.has_sound_follow_ups(true)
  claim score_of(file, supports, result) == best_score(file, supports)

  var report = Report {}
  for at, finding in file.findings {
    invariant every id: FindingId {
      if report.findings.has(id) {
        worth(file, id, supports, report) == most_for(file, id, supports)
      }
    }

    invariant every done in file.findings[..at] {
      report.findings.has(done.id) or most_for(file, done.id, supports) == 0
    }

    if not report.findings.has(finding.id) {
      add_at_its_best(edit report, file, finding.id, supports)
    }
  }

  proof sum_same(
    file.findings.map(it => it.id),
    id => worth(file, id, supports, report),
    id => most_for(file, id, supports),
  )
  report
}

fn add_at_its_best(edit report: Report, file: CaseFile, finding: FindingId, supports: Set<Link>) {
  proved require file.finding(finding) is not none and not report.findings.has(finding)
  proved require report.keeps_to(file, 2) and report.has_sound_follow_ups(true)
  claim report.keeps_to(file, 2) and report.has_sound_follow_ups(true)
  claim differ_only_in(finding, report, old report)
  claim worth(file, finding, supports, report) == most_for(file, finding, supports)

  cards = file.cards.filter(card => supports.has(Link { card: card.id, finding }))
  first = cards.first() else return
  report.findings.add(finding)
  report.citations.add(Link { card: first.id, finding })
  if cards.first_where(card => card.details.source != first.details.source) is some(second) {
    report.citations.add(Link { card: second.id, finding })
  } else {
    report.follow_ups.add(finding)
  }
}
