// How a report is marked against the lead's notes. `supports` is always those notes' links.
import ../share/case_file { Card, CardId, CaseFile, FindingId }
import ../share/report { Link, Mark, Marks, Report, Verdict }

// ## The rule, in the brief's words
// Only claims use these, so a slip in the code below can't change them too.

// Whether the card was cited for the finding, and really does support it.
spec fn counts(card: Card, finding: FindingId, supports: Set<Link>, cited: Set<Link>) -> Bool {
  supports.has(Link { card: card.id, finding }) and cited.has(Link { card: card.id, finding })
}

pub spec fn deserved(
  file: CaseFile,
  finding: FindingId,
  supports: Set<Link>,
  cited: Set<Link>,
) -> Verdict {
  has_two_sources = any a in file.cards {
    any b in file.cards {
      counts(a, finding, supports, cited)
        and counts(b, finding, supports, cited)
        and a.details.source != b.details.source
    }
  }

  has_a_card = any card in file.cards { counts(card, finding, supports, cited) }
  if has_two_sources { :corroborated } else if has_a_card { :one_source } else { :unsupported }
}

// Whether the mark has the verdict that it deserves, and sorts the cited cards rightly.
pub spec fn is_right_mark(
  mark: Mark,
  file: CaseFile,
  supports: Set<Link>,
  cited: Set<Link>,
) -> Bool {
  finding = mark.finding
  are_sorted = every card in file.cards {
    link = Link { card: card.id, finding }
    mark.held.has(card.id) == (cited.has(link) and supports.has(link))
      and mark.stray.has(card.id) == (cited.has(link) and not supports.has(link))
  }

  mark.verdict == deserved(file, finding, supports, cited)
    and are_sorted
    and are_in(mark.held, file)
    and are_in(mark.stray, file)
}

spec fn are_in(ids: [CardId], file: CaseFile) -> Bool {
  every id in ids {
    any card in file.cards { card.id == id }
  }
}

// All that `mark_report` promises, for the claims that say whose marks someone is sent.
pub spec fn are_right_marks(
  marks: Marks,
  file: CaseFile,
  supports: Set<Link>,
  report: Report,
) -> Bool {
  opaque

  findings = file.findings.map(it => it.id)
  creditable = findings.filter(id => deserved(file, id, supports, supports) is :corroborated)
  marks.chosen.map(mark => mark.finding) == findings.filter(id => report.findings.has(id))
    and (every mark in marks.chosen { is_right_mark(mark, file, supports, report.citations) })
    and marks.overlooked == creditable.filter(id => not report.findings.has(id))
    and marks.possible == creditable.size
}

// ## Marking

// The verdict on a finding that these cards support.
fn verdict_from(cards: [Card]) -> Verdict {
  claim (result is :unsupported) == cards.is_empty()
  claim (result is :corroborated) == any a in cards {
    any b in cards { a.details.source != b.details.source }
  }

  first = cards.first() else return :unsupported
  if cards.all(card => card.details.source == first.details.source) {
    :one_source
  } else {
    :corroborated
  }
}

fn mark_finding(file: CaseFile, finding: FindingId, supports: Set<Link>, cited: Set<Link>) -> Mark {
  claim result.finding == finding and is_right_mark(result, file, supports, cited)

  // No card is listed twice.
  claim result.held.size + result.stray.size
    == file.cards.count(card => cited.has(Link { card: card.id, finding }))

  cards = file.cards.filter(card => cited.has(Link { card: card.id, finding }))
  held = cards.filter(card => supports.has(Link { card: card.id, finding }))
  stray = cards.filter(card => not supports.has(Link { card: card.id, finding }))
  Mark { finding, verdict: verdict_from(held), held: ids_of(held), stray: ids_of(stray) }
}

fn ids_of(cards: [Card]) -> List<CardId> {
  claim result.size == cards.size
  claim every id: CardId {
    result.has(id) == any card in cards { card.id == id }
  }

  cards.map(it => it.id)
}

// The mark of someone who cites every card that supports the finding.
pub fn best_mark(file: CaseFile, finding: FindingId, supports: Set<Link>) -> Mark {
  claim result.finding == finding and is_right_mark(result, file, supports, supports)

  mark_finding(file, finding, supports, supports)
}

// The findings that the whole file corroborates, which are those that can earn credit.
pub fn well_supported(file: CaseFile, supports: Set<Link>) -> List<FindingId> {
  claim result == file.findings
    .map(it => it.id)
    .filter(id => deserved(file, id, supports, supports) is :corroborated)

  file.findings
    .map(it => it.id)
    .filter(id => best_mark(file, id, supports).verdict is :corroborated)
}

pub fn mark_report(file: CaseFile, supports: Set<Link>, report: Report) -> Marks {
  spec findings = file.findings.map(it => it.id)
  claim are_right_marks(result, file, supports, report)

  // Each chosen finding is marked once, and gets the verdict that it deserves.
  claim result.chosen.map(mark => mark.finding) == findings.filter(id => report.findings.has(id))
  claim every mark in result.chosen {
    mark.verdict == deserved(file, mark.finding, supports, report.citations)
  }

  // The overlooked findings are just the well-supported ones that weren't chosen.
  claim every id: FindingId {
    result.overlooked.has(id)
      == (findings.has(id)
        and not report.findings.has(id)
        and deserved(file, id, supports, supports) is :corroborated)
  }

  claim result.possible
    == findings.count(id => deserved(file, id, supports, supports) is :corroborated)

  // Nobody earns credit for something that the file can't back up, or is told that they overlooked
  // what they reported.
  claim every mark in result.chosen {
    if mark.verdict is :corroborated {
      deserved(file, mark.finding, supports, supports) is :corroborated
    }
  }

  claim every mark in result.chosen { not result.overlooked.has(mark.finding) }

  chosen = file.findings.map(it => it.id).filter(id => report.findings.has(id))
  creditable = well_supported(file, supports)
  Marks {
    chosen: chosen.map(id => mark_finding(file, id, supports, report.citations)),
    overlooked: creditable.filter(id => not report.findings.has(id)),
    possible: creditable.size,
  }
}

// ## What a trainee can count on

// However many cards are cited from one source, they never earn credit.
pub proof fn one_source_is_never_enough(
  file: CaseFile,
  finding: FindingId,
  supports: Set<Link>,
  cited: Set<Link>,
  source: case_file.SourceId,
) {
  require every card in file.cards {
    if cited.has(Link { card: card.id, finding }) { card.details.source == source }
  }

  claim mark_finding(file, finding, supports, cited).verdict is not :corroborated
}

// Citing more cards never loses a credit.
pub proof fn citing_more_is_safe(
  file: CaseFile,
  finding: FindingId,
  supports: Set<Link>,
  fewer: Set<Link>,
  more: Set<Link>,
) {
  require every link: Link {
    if fewer.has(link) { more.has(link) }
  }

  claim if mark_finding(file, finding, supports, fewer).verdict is :corroborated {
    mark_finding(file, finding, supports, more).verdict is :corroborated
  }
}
