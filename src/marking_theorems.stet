// What follows from the way that reports are marked. It's all for `stet prove`, and none of it
// runs.
import ../share/case_file { CaseFile, FindingId, SourceId }
import ../share/report { Link, Report }
import ./marking { mark_finding, mark_report }
import ./marking_rule { best_score, deserved, most_for, worth }

// ## What a trainee can count on

// However many cards are cited from one source, they never earn credit.
pub proof fn one_source_is_never_enough(
  file: CaseFile,
  finding: FindingId,
  supports: Set<Link>,
  cited: Set<Link>,
  source: SourceId,
) {
  require every card in file.cards {
    if cited.has(Link { card: card.id, finding }) { card.details.source == source }
  }

  claim mark_finding(file, finding, supports, cited).verdict is not :corroborated
}

// Citing more cards never loses a credit.
pub proof fn citing_more_is_safe(
  file: CaseFile,
  finding: FindingId,
  supports: Set<Link>,
  fewer: Set<Link>,
  more: Set<Link>,
) {
  require every link: Link {
    if fewer.has(link) { more.has(link) }
  }

  claim if mark_finding(file, finding, supports, fewer).verdict is :corroborated {
    mark_finding(file, finding, supports, more).verdict is :corroborated
  }
}

// ## What a score can be counted on for
// These don't look at the table of points, so they'd notice a change to it that did harm.

spec fn score_of(file: CaseFile, supports: Set<Link>, report: Report) -> Int {
  mark_report(file, supports, report, true).score?.earned else 0
}

// Whether the two reports do the same with every finding but this one.
spec fn differ_only_in(finding: FindingId, a: Report, b: Report) -> Bool {
  (every id: FindingId {
    id == finding
      or (a.findings.has(id) == b.findings.has(id) and a.follow_ups.has(id) == b.follow_ups.has(id))
  })
    and every link: Link {
      link.finding == finding or a.citations.has(link) == b.citations.has(link)
    }
}

// Reporting a finding without corroborating it scores less than following it up with the same
// cards, and less than leaving it out.
pub proof fn accusing_never_pays(
  file: CaseFile,
  finding: FindingId,
  supports: Set<Link>,
  accusing: Report,
  careful: Report,
) {
  require file.finding(finding) is not none
  require accusing.findings.has(finding) and not accusing.follow_ups.has(finding)
  require deserved(file, finding, supports, accusing.citations) is not :corroborated
  require differ_only_in(finding, accusing, careful)
  require not careful.findings.has(finding)
    or (careful.follow_ups.has(finding) and identical(careful.citations, accusing.citations))

  claim score_of(file, supports, accusing) < score_of(file, supports, careful)

  findings = file.findings.map(it => it.id)

  // Every other finding gets the same verdict in both, so this one decides.
  prove every id in findings {
    if id != finding {
      deserved(file, id, supports, accusing.citations)
        == deserved(file, id, supports, careful.citations)
    }
  }

  sum_lt(
    findings,
    finding,
    id => worth(file, id, supports, accusing),
    id => worth(file, id, supports, careful),
  )
}

proof fn sum_lt(
  ids: [FindingId],
  lower: FindingId,
  f: fn(FindingId) -> Int,
  g: fn(FindingId) -> Int,
) {
  require ids.has(lower) and f(lower) < g(lower)
  require every id in ids { f(id) <= g(id) }
  claim ids.sum(f) < ids.sum(g)
}

// There's a credit for each finding that's reported and corroborated, and so none for a follow-up.
pub proof fn follow_ups_earn_no_credit(
  file: CaseFile,
  supports: Set<Link>,
  report: Report,
  scores_judgment: Bool,
) {
  claim mark_report(file, supports, report, scores_judgment).credits()
    == file.findings.map(it => it.id).count(id => {
      report.findings.has(id)
        and not report.follow_ups.has(id)
        and deserved(file, id, supports, report.citations) is :corroborated
    })

  marks = mark_report(file, supports, report, scores_judgment)
  prove marks.credits() == marks.chosen.count(mark => {
    not report.follow_ups.has(mark.finding)
      and deserved(file, mark.finding, supports, report.citations) is :corroborated
  })

  prove marks.credits() == marks.chosen.map(mark => mark.finding).count(id => {
    not report.follow_ups.has(id)
      and deserved(file, id, supports, report.citations) is :corroborated
  })
}

pub proof fn nothing_beats_the_best(file: CaseFile, supports: Set<Link>, report: Report) {
  claim mark_report(file, supports, report, true).score is some(score)
    and score.earned <= score.best

  findings = file.findings.map(it => it.id)
  sum_le(findings, id => worth(file, id, supports, report), id => most_for(file, id, supports))
}

// The best score can be reached, with just the two cards for each finding that the lowest limit
// allows. The proof is to build a report that reaches it.
pub fn perfect_report(file: CaseFile, supports: Set<Link>) -> Report {
  claim result.keeps_to(file, 2) and result.has_sound_follow_ups(true)
  claim score_of(file, supports, result) == best_score(file, supports)

  var report = Report {}
  for at, finding in file.findings {
    invariant every id: FindingId {
      if report.findings.has(id) {
        worth(file, id, supports, report) == most_for(file, id, supports)
      }
    }

    invariant every done in file.findings[..at] {
      report.findings.has(done.id) or most_for(file, done.id, supports) == 0
    }

    if not report.findings.has(finding.id) {
      add_at_its_best(edit report, file, finding.id, supports)
    }
  }

  proof sum_same(
    file.findings.map(it => it.id),
    id => worth(file, id, supports, report),
    id => most_for(file, id, supports),
  )
  report
}

fn add_at_its_best(edit report: Report, file: CaseFile, finding: FindingId, supports: Set<Link>) {
  proved require file.finding(finding) is not none and not report.findings.has(finding)
  proved require report.keeps_to(file, 2) and report.has_sound_follow_ups(true)
  claim report.keeps_to(file, 2) and report.has_sound_follow_ups(true)
  claim differ_only_in(finding, report, old report)
  claim worth(file, finding, supports, report) == most_for(file, finding, supports)

  cards = file.cards.filter(card => supports.has(Link { card: card.id, finding }))
  first = cards.first() else return
  report.findings.add(finding)
  report.citations.add(Link { card: first.id, finding })
  if cards.first_where(card => card.details.source != first.details.source) is some(second) {
    report.citations.add(Link { card: second.id, finding })
  } else {
    report.follow_ups.add(finding)
  }
}
