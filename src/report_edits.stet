// Changing a report. Each refuses in a user's words, and changes just what it was asked to.
import calls
import ../share/briefing { CitationLimit }
import ../share/case_file { CaseFile, FindingId }
import ../share/report { Link, Report }
import ./file_edits

// Dropping a finding drops its citations too.
pub spec fn is_after_choosing(
  new: Report,
  was: Report,
  finding: FindingId,
  is_chosen: Bool,
) -> Bool {
  findings_agree = every id: FindingId {
    new.findings.has(id) == if id == finding { is_chosen } else { was.findings.has(id) }
  }

  findings_agree and every link: Link {
    new.citations.has(link) == (was.citations.has(link) and (is_chosen or link.finding != finding))
  }
}

pub fn set_chosen(edit report: Report, file: CaseFile, finding: FindingId, is_chosen: Bool) {
  claim succeeds == (file.finding(finding) is not none)
  claim if succeeds { is_after_choosing(report, old report, finding, is_chosen) }
  claim every limit: CitationLimit {
    if succeeds and (old report).keeps_to(file, limit) { report.keeps_to(file, limit) }
  }

  _ = file_edits.finding(file, finding)
  if is_chosen {
    report.findings.add(finding)
  } else {
    report.findings.swap_remove(finding)
    report.citations.retain(link => link.finding != finding)
  }
}

// Citing a card for a finding chooses that finding.
pub spec fn is_after_citing(new: Report, was: Report, link: Link, is_cited: Bool) -> Bool {
  findings_agree = every id: FindingId {
    new.findings.has(id) == (was.findings.has(id) or (is_cited and id == link.finding))
  }

  findings_agree and every other: Link {
    new.citations.has(other) == if other == link { is_cited } else { was.citations.has(other) }
  }
}

// Whether the link is in the file, and doesn't add a card to a finding that's at its limit.
pub spec fn has_room(
  report: Report,
  file: CaseFile,
  limit: Int,
  link: Link,
  is_cited: Bool,
) -> Bool {
  is_added = is_cited and not report.citations.has(link)
  file.card(link.card) is not none
    and file.finding(link.finding) is not none
    and report.citations.count(it => it.finding == link.finding) + Int(is_added) <= limit
}

pub fn set_cited(
  edit report: Report,
  file: CaseFile,
  limit: CitationLimit,
  link: Link,
  is_cited: Bool,
) {
  claim if has_room(old report, file, limit, link, is_cited) { succeeds }
  claim if succeeds { is_after_citing(report, old report, link, is_cited) }
  claim if succeeds and (old report).keeps_to(file, limit) { report.keeps_to(file, limit) }

  file_edits.check_link(file, link)
  if is_cited {
    report.findings.add(link.finding)
    report.citations.add(link)
  } else {
    report.citations.swap_remove(link)
  }

  if report.count_for(link.finding) > limit {
    fail calls.invalid("A finding can cite at most {limit} cards in this case. Take one off first.")
  }
}
