// Changing a report. Each refuses in a user's words, and changes just what it was asked to.
import calls
import ../share/briefing { CitationLimit }
import ../share/case_file { CaseFile, FindingId }
import ../share/report { Link, Report }
import ./file_edits

// Dropping a finding drops its citations too.
pub fn set_chosen(edit report: Report, file: CaseFile, finding: FindingId, is_chosen: Bool) {
  claim succeeds == (file.finding(finding) is not none)
  claim if succeeds {
    every id: FindingId {
      report.findings.has(id)
        == if id == finding { is_chosen } else { (old report).findings.has(id) }
    }
  }

  claim if succeeds {
    every link: Link {
      report.citations.has(link)
        == ((old report).citations.has(link) and (is_chosen or link.finding != finding))
    }
  }

  claim every limit: CitationLimit {
    if succeeds and (old report).keeps_to(file, limit) { report.keeps_to(file, limit) }
  }

  _ = file_edits.finding(file, finding)
  if is_chosen {
    report.findings.add(finding)
  } else {
    report.findings.swap_remove(finding)
    report.citations.retain(link => link.finding != finding)
  }
}

// Citing a card for a finding chooses that finding.
pub fn set_cited(
  edit report: Report,
  file: CaseFile,
  limit: CitationLimit,
  link: Link,
  is_cited: Bool,
) {
  claim if file.card(link.card) is not none
      and file.finding(link.finding) is not none
      and (old report).count_for(link.finding) < limit {
    succeeds
  }

  claim if succeeds {
    every id: FindingId {
      report.findings.has(id)
        == ((old report).findings.has(id) or (is_cited and id == link.finding))
    }
  }

  claim if succeeds {
    every other: Link {
      report.citations.has(other)
        == if other == link { is_cited } else { (old report).citations.has(other) }
    }
  }

  claim if succeeds and (old report).keeps_to(file, limit) { report.keeps_to(file, limit) }

  file_edits.check_link(file, link)
  if is_cited {
    report.findings.add(link.finding)
    report.citations.add(link)
  } else {
    report.citations.swap_remove(link)
  }

  if report.count_for(link.finding) > limit {
    fail calls.invalid("A finding can cite at most {limit} cards in this case. Take one off first.")
  }
}
