// The part of a report's marks that goes into its author's totals. An open People screen adds up
// every report after every save, so this gets the same figures without listing any cards.
import ../share/case_file { CaseFile }
import ../share/report { Link, Report, Score }
import ./marking
import ./marking_theorems

pub data Figures { credits: Int, possible: Int, score: Score? }

pub fn for_report(
  file: CaseFile,
  supports: Set<Link>,
  report: Report,
  scores_judgment: Bool,
) -> Figures {
  spec marks = marking.mark_report(file, supports, report, scores_judgment)
  claim result.credits == marks.credits() and result.possible == marks.possible
  claim result.score == marks.score
  claim 0 <= result.credits <= result.possible
  claim if result.score is some(score) { score.earned <= score.best }

  proof marking_theorems.nothing_beats_the_best(file, supports, report)
  proof marking_theorems.follow_ups_earn_no_credit(file, supports, report, scores_judgment)
  credits = file.findings.map(it => it.id).count(id => {
    report.findings.has(id)
      and report.stance_on(id) is :report
      and marking.quick_verdict(file, id, supports, report.citations) is :corroborated
  })

  Figures {
    credits,
    possible: marking.well_supported(file, supports).size,
    score: if scores_judgment { marking.score_report(file, supports, report) } else { none },
  }
}
